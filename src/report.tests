test "a flood's report says what it joined, and where fish are new" {
  var marsh = Marsh()
  marsh.pass_week(:storm)
  expect flood_news(Marsh(), marsh) == []

  var before = copy marsh
  marsh.pass_week(:storm)
  expect flood_news(before, marsh) == [
    "A flood joins Oxbow to the creek, Lily to Oxbow, Wallow to Lily and Claypan to Sedge.",
    "Fish have swum into Lily!",
  ]

  before = marsh
  marsh.pass_week(:storm)
  expect flood_news(before, marsh)[1] == "Fish have swum into Wallow and Sedge!"
}
