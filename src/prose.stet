// Helps to put words into sentences and lines.
import unicode/wrapping

const line_width = 79

// Joins the items as in "a, b and c".
pub fn series(items: [Text]) -> Text {
  if items.size <= 1 { return items.join("") }
  "{items[..items.size - 1].join(", ")} and {items[items.size - 1]}"
}

pub fn grams(weight_mg: Int) -> Text { "{(F64(weight_mg) / 1000.0).to_fixed(1)} g" }

pub fn weight_range(weights_mg: [Size]) -> Text {
  require not weights_mg.is_empty()

  sorted = weights_mg.sorted()
  (low, high) = (sorted[0], sorted[sorted.size - 1])
  if low == high { "{low} mg" } else { "{low}-{high} mg" }
}

// Wraps the text, with the label before its first line and an indent as wide before the others.
pub fn paragraph(text: Str, label: Str = "") -> List<Text> {
  var lines = List<Text>()
  for at, row in wrapping.at_spaces(text, F64(line_width - label.size), word => F64(word.size)) {
    lines.push(if at == 0 { "{label}{row}" } else { "{" ".repeat(label.size)}{row}" })
  }

  lines
}

test series {
  []              => ""
  ["a"]           => "a"
  ["a", "b", "c"] => "a, b and c"
}

expect paragraph("{"a".repeat(70)} bcdefgh", "1: ") == ["1: {"a".repeat(70)}", "   bcdefgh"]
expect weight_range([30, 10, 20]) == "10-30 mg"
expect weight_range([7, 7]) == "7 mg"
