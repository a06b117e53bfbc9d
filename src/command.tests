test parse {
  ""            => :next(1)
  "  NEXT \t3 " => :next(3)
  "n"           => :next(1)
  "look"        => :look
  "?"           => :help
  "quit"        => :quit
}

test "a count that isn't a positive whole number is refused" {
  expect parse("next {each("0", "-1", "two", "1.5", "99999999999999999999")}") fails :bad_count
}

expect parse("hop") fails :unknown_command
expect parse("next 1 2") fails :unknown_command
