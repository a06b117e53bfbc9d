// Helps tests to read figures back from what the game prints.
import ./marsh { Site }

// Adds up the numbers that stand just before these words, so it's 0 if they aren't there.
pub fn count_before(text: Str, words: Str) -> Int {
  unwrapped = text.words().list().join(" ").replace(",", "")
  pieces = unwrapped.split_text(" {words}")
  pieces[..pieces.size - 1].sum(piece => {
    piece.words().last()?.to_int() else panic("a number comes before its words")
  })
}

test count_before {
  "1 frog hopped out!", "tadpole"              => 0
  "1,559 tadpoles, and 1\n tadpole", "tadpole" => 1560
}

// Returns the position of the pool's row among a report's lines.
pub fn find_row(lines: [Text], site: Site) -> Size {
  lines.find_where(line => line.starts_with(site.title) and line.contains("["))
    else panic("every pool has a row")
}
