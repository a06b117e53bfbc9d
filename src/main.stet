// Before the Puddles Dry, a game that reads and prints whole lines.
import cli
import ./weather

// Guide a frog population through the rainy seasons of a marsh.
data Options {
  seed: Int?,  // play the weather and luck of this number
}

Options is cli.Cli { seed as "--seed N" }

fn main() -> u8 {
  options = cli.read<Options>("puddles") catch e { return cli.report(e) }
  seed = options.seed else Random.below(1_000_000)
  for week in weather.for_year(seed, 1).weeks { Console.print(week.sky.words) }
  0
}
