import ./orders { Order }

// Returns what's printed in answer to the last of the lines.
fn last_answer(edit session: Session, lines: [Str]) -> Text {
  var answer = ""
  for line in lines { answer = session.answer(line).join("\n") }
  answer
}

test "passing many weeks stops at the last chance to lay" {
  var session = Session(1, 7)
  expect last_answer(edit session, ["next 99"]).ends_with("6 clutches to lay now or never!")
  expect session.game.season.weeks_done == 7
}

test "a game in which nothing is laid ends in silence" {
  var session = Session(1, 7)
  answer = last_answer(edit session, ["next 99", ""])
  expect answer.contains("240  never laid") and answer.contains("The marsh is silent.")
  expect session.is_over()
}

test "a season's end waits for the player before the next year opens" {
  var session = Session(1, 7)
  answer = last_answer(edit session, ["lay sedge 3", "lay lily 3", "next 99"])
  expect answer.contains("ends year 1") and not answer.contains("Year 2")
  expect last_answer(edit session, ["lay rut"]).starts_with("You don't have that many")
  expect last_answer(edit session, ["history"]).contains("1, ordinary rains   240")
  expect last_answer(edit session, ["next 5"]).contains("Year 2 of 7")
  expect session.game.season.weeks_done == 0
}

type Orders = List<Order> where it.size <= 30

test "any orders get an answer that fits an 80-column screen" (seed: Int, orders: Orders) {
  var session = Session(seed, 3)
  for order in orders {
    if session.is_over() { break }
    answer = last_answer(edit session, [order.line()])
    expect not answer.is_blank() and answer.lines().all(row => row.size < 80)
  }
}

const idle_lines: List<Text> = [
  "look", "ledger", "history", "map", "rules", "help",
  "hop", "lay creek", "lay rut 0", "next two", "lay rut 99",
  "dig", "dig creek", "dam lily", "dam rut lily",
  "call", "call creek", "call rut 2", "call oxbow",
]

// A year's orders, which lay some clutches at once and some later, and then open the next year.
const year_of_orders: List<Text> = [
  "lay claypan", "lay wallow 2", "next 2", "lay sedge 2", "lay rut", "", "lay lily 2", "lay rut 2",
  "next 16", "next 16",
]

test "looking around and making mistakes leave the rest of a game as it was" {
  seed = each(1..=4)
  var plain = Session(seed, 3), curious = Session(seed, 3), turn = 0
  while not plain.is_over() {
    for line in idle_lines { _ = curious.answer(line) }
    order = year_of_orders[turn % year_of_orders.size]
    expect curious.answer(order) == plain.answer(order)
    turn += 1
  }

  expect curious.is_over() and plain.game.year() == 3
}

test "look repeats the week's report" {
  var session = Session(1, 7)
  report = last_answer(edit session, ["lay lily 3", "next 4", "next"])
  expect last_answer(edit session, ["ledger", "hop", "look"]) == report
}

test "tadpoles that are too small to be frogs stay in the water when they're called" {
  var session = Session(2, 7)
  report = last_answer(edit session, ["lay lily", "lay sedge 5", "next 2", "next"])
  expect report.contains("#1: 40 tadpoles of 70-148 mg.")
  expect session.answer("call lily") == [
    "No frogs come out of Lily.",
    "Too small to leave: 40 tadpoles of 70-148 mg. A frog needs 200 mg.",
    "",
    "Week 4 forecast: no rain.",
  ]
  expect last_answer(edit session, ["look"]) == report

  expect last_answer(edit session, ["next"]).contains("#1: 40 tadpoles of 107-267 mg.")
  expect session.answer("call lily")[0] == "Called out of Lily: 14 frogs of 201-267 mg."
  expect last_answer(edit session, ["look"])
    .contains("#1: 26 tadpoles of 107-197 mg. 14 frogs of 201-267 mg hurried out!")
}
