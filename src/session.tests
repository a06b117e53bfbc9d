// Returns what's printed in answer to the last of the lines.
fn last_answer(edit session: Session, lines: [Str]) -> Text {
  var answer = ""
  for line in lines { answer = session.answer(line).join("\n") }
  answer
}

test "passing many weeks stops at the last chance to lay" {
  var session = Session(1, 7)
  expect last_answer(edit session, ["next 99"]).ends_with("6 clutches to lay now or never!")
  expect session.game.season.weeks_done == 7
}

test "a game in which nothing is laid ends in silence" {
  var session = Session(1, 7)
  answer = last_answer(edit session, ["next 99", ""])
  expect answer.contains("240  never laid") and answer.contains("The marsh is silent.")
  expect session.is_over()
}

test "a season's end waits for the player before the next year opens" {
  var session = Session(1, 7)
  answer = last_answer(edit session, ["lay sedge 3", "lay lily 3", "next 99"])
  expect answer.contains("ends year 1") and not answer.contains("Year 2")
  expect last_answer(edit session, ["lay rut"]).starts_with("You don't have that many")
  expect last_answer(edit session, ["history"]).contains("1, ordinary rains   240")
  expect last_answer(edit session, ["next 5"]).contains("Year 2 of 7")
  expect session.game.season.weeks_done == 0
}

type Few = Int where 1 <= it <= 9
type Order = lay(Site, Few) | next(Few) | look | ledger | history
type Orders = List<Order> where it.size <= 30

test "any orders get an answer that fits an 80-column screen" (seed: Int, orders: Orders) {
  var session = Session(seed, 3)
  for order in orders {
    if session.is_over() { break }
    line = match order {
      :lay(site, clutches) => "lay {site.name} {clutches}"
      :next(weeks) => "next {weeks}"
      :look => "look"
      :ledger => "ledger"
      :history => "history"
    }

    answer = last_answer(edit session, [line])
    expect not answer.is_blank() and answer.lines().all(row => row.size < 80)
  }
}
