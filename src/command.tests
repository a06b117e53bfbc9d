test parse {
  ""            => :next(1)
  "  NEXT \t3 " => :next(3)
  "n"           => :next(1)
  "lay Sedge 2" => :lay(:sedge, 2)
  "l hoof"      => :lay(:hoofprint, 1)
  "ledger"      => :ledger
  "look"        => :look
  "?"           => :help
  "history"     => :history
  "map"         => :map
  "rules"       => :rules
  "quit"        => :quit
}

test "a count that isn't a positive whole number is refused" {
  expect parse("next {each("0", "-1", "two", "1.5", "99999999999999999999")}") fails :bad_count
}

expect parse("hop") fails :unknown_command
expect parse("next 1 2") fails :unknown_command
expect parse("lay creek") fails :unknown_pool
expect parse("lay") fails :unknown_pool
expect parse("lay rut 0") fails :bad_count

test "every pool answers to its title and to its first letter" (site: Site) {
  expect parse("lay {site.title}") == :lay(site, 1)
  expect parse("lay {site.title[..1]}") == :lay(site, 1)
}

test "a dig names one pool, and any other line that starts with dig is that mistake" {
  site = each(Site.all)
  expect parse("DIG {site.title}") == :work(:dig(site))
  expect parse(" dig {site.title[..1]} ") == :work(:dig(site))
  expect parse("dig {each("", "creek", "cr", "lilys", "lily 2", "lily rut")}") fails :bad_dig
}

expect parse("digs lily") fails :unknown_command

test "a dam names the two ends of a channel, in either order" {
  (one, other, channel) = each(
    ("Oxbow", "CREEK", Channel.oxbow_creek),
    ("o", "cr", Channel.oxbow_creek),
    ("lily", "ox", Channel.lily_oxbow),
    ("w", "l", Channel.wallow_lily),
    ("r", "w", Channel.rut_wallow),
    ("s", "o", Channel.sedge_oxbow),
    ("c", "s", Channel.claypan_sedge),
  )
  expect parse("dam {one} {other}") == :work(:dam(channel))
  expect parse("DAM {other} {one}") == :work(:dam(channel))
}

test "any other line that starts with dam is that mistake" {
  rest = each(
    "",
    "lily",
    "lily lily",
    "cr cr",
    "rut lily",
    "h r",
    "lily creek",
    "oxbow c",
    "oxbow creeks",
    "oxbow the creek",
    "lily oxbow 2",
  )
  expect parse("dam {rest}") fails :bad_dam
}

test "a call names one pool, and any other line that starts with call is that mistake" {
  site = each(Site.all)
  expect parse("CALL {site.title}") == :call(site)
  expect parse(" call {site.title[..1]} ") == :call(site)
  expect parse("call {each("", "creek", "cr", "lilys", "lily 2", "lily rut")}") fails :bad_call
}

expect parse("calls lily") fails :unknown_command
