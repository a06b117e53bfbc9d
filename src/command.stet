// Reads the player's orders.

pub type Command = next(weeks: Count) | look | map | help | quit
pub type Count = Int where it >= 1

pub table Mistake | message: Str {
  unknown_command | "That isn't a command. Type help for the list."
  bad_count       | "A count has to be a whole number, 1 or more."
}

// An empty line passes one week.
pub fn parse(line: Str) -> Command {
  lowered = line.lower_ascii()
  match lowered.words().list() {
    [] | ["next" | "n"] => :next(1)
    ["next" | "n", weeks] => :next(parse_count(weeks))
    ["look"] => :look
    ["map"] => :map
    ["help" | "?"] => :help
    ["quit"] => :quit
    else => fail Mistake.unknown_command
  }
}

fn parse_count(word: Str) -> Count {
  number = word.to_int() else fail Mistake.bad_count
  Count.of(number) else fail Mistake.bad_count
}
