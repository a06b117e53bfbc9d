// Before the Puddles Dry, a game that reads and prints whole lines.
import cli
import io
import ./session { Session }

// Guide a frog population through the rainy seasons of a marsh.
data Options {
  seed: Int?,  // play the weather and luck of this number
}

Options is cli.Cli { seed as "--seed N" }

fn play(seed: Int) {
  var session = Session(seed), input = io.stdin()
  print(session.opening())
  while not session.is_over() {
    line = input.read_line() else return
    print(session.answer(line.utf8_lossy()))
  }
}

fn print(lines: [Text]) {
  for line in lines { Console.print(line) }
}

fn main() -> u8 {
  options = cli.read<Options>("puddles") catch e { return cli.report(e) }
  play(options.seed else Random.below(1_000_000)) catch e { return io.report(1, "puddles: {e}") }
  0
}
