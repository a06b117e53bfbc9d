// Reads the player's orders.
import ./marsh { Channel, Place, Site }
import ./season { Job }

pub type Command =
  | lay(Site, clutches: Count)
  | work(Job)
  | call(Site)
  | next(weeks: Count)
  | look
  | ledger
  | history
  | map
  | rules
  | help
  | quit

pub type Count = Int where it >= 1

pub table Mistake | message: Str {
  unknown_command | "That isn't a command. Type help for the list."
  unknown_pool    | "Name one of the pools, or give its first letter, as in: lay sedge 2"
  bad_count       | "A count has to be a whole number, 1 or more."
  bad_dig         | "Name one pool, as in: dig claypan"
  bad_dam         | "Name both ends of one channel, as in: dam lily oxbow"
  bad_call        | "Name one pool, as in: call lily"
}

// An empty line passes one week.
pub fn parse(line: Str) -> Command {
  lowered = line.lower_ascii()
  match lowered.words().list() {
    [] | ["next" | "n"] => :next(1)
    ["next" | "n", weeks] => :next(parse_count(weeks))
    ["lay" | "l"] => fail Mistake.unknown_pool
    ["lay" | "l", pool] => :lay(parse_site(pool), 1)
    ["lay" | "l", pool, clutches] => :lay(parse_site(pool), parse_count(clutches))
    ["dig", pool] => :work(:dig(find_site(pool) else fail Mistake.bad_dig))
    ["dig", ..] => fail Mistake.bad_dig
    ["dam", one, other] => :work(:dam(find_channel(one, other) else fail Mistake.bad_dam))
    ["dam", ..] => fail Mistake.bad_dam
    ["call", pool] => :call(find_site(pool) else fail Mistake.bad_call)
    ["call", ..] => fail Mistake.bad_call
    ["look"] => :look
    ["ledger"] => :ledger
    ["history"] => :history
    ["map"] => :map
    ["rules"] => :rules
    ["help" | "?"] => :help
    ["quit"] => :quit
    else => fail Mistake.unknown_command
  }
}

fn parse_count(word: Str) -> Count {
  number = word.to_int() else fail Mistake.bad_count
  Count.of(number) else fail Mistake.bad_count
}

fn parse_site(word: Str) -> Site { find_site(word) else fail Mistake.unknown_pool }

// No two pools begin with the same letter, so any start of a name will do.
fn find_site(word: Str) -> Site? { Site.all.first_where(site => site.name.starts_with(word)) }

// The creek needs two letters, since "c" is Claypan.
fn find_place(word: Str) -> Place? {
  if word.size >= 2 and "creek".starts_with(word) { :creek } else { :pool(try find_site(word)) }
}

fn find_channel(one: Str, other: Str) -> Channel? {
  ends = [try find_place(one), try find_place(other)]
  Channel.all.first_where(channel => ends.has(:pool(channel.upper)) and ends.has(channel.lower))
}
