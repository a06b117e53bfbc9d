test "every page fits an 80-column screen" {
  page = each(introduction(Int.min_value(), 100), "{help}", map().join("\n"), rules())
  expect page.lines().all(line => line.size < 80)
}
