// Before the Puddles Dry, a game that reads and prints whole lines.
import cli
import io
import ./game { Years }
import ./session { Session }

// Guide a frog population through the rainy seasons of a marsh.
data Options {
  seed: Int?,        // play the weather and luck of this number
  years: Years = 7,  // allow this many years to reach the goal
}

Options is cli.Cli { seed as "--seed N", years as "--years N" }

fn play(seed: Int, years: Years) {
  var session = Session(seed, years), input = io.stdin()
  print(session.opening())
  while not session.is_over() {
    line = input.read_line() else return
    print(session.answer(line.utf8_lossy()))
  }
}

fn print(lines: [Text]) {
  for line in lines { Console.print(line) }
}

fn main() -> u8 {
  options = cli.read<Options>("puddles") catch e { return cli.report(e) }
  seed = options.seed else Random.below(1_000_000)
  play(seed, options.years) catch e { return io.report(1, "puddles: {e}") }
  0
}
