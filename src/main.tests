// These tests run the real main on a simulated machine.
import server/scenarios { becomes_true, run_command, start_command }

fn with_game(scene: fn()) { scenarios.run(main, autostart: false, scene) }

test "a seed repeats its game" with scenarios {
  with_game(() => {
    orders = "next 5\n"
    expect run_command("--seed 1", input: orders) == run_command("--seed 1", input: orders)
    expect run_command("--seed 1", input: orders) != run_command("--seed 2", input: orders)
  })
}

test "the seed that a game chose for itself repeats all of its years" with scenarios {
  with_game(() => {
    deal = "lay rut\nlay claypan\nlay wallow\nlay sedge\nlay lily\n".repeat(8)
    orders = "{deal}next 16\n\n".repeat(3)
    first = run_command("--years 3", input: orders)
    seed = first.stdout.cut_last(' ').1?.trim_suffix(".\n") else ""
    expect first.stdout.contains("Year 3 of 3") and first.stdout.contains("(seed {seed})")
    expect run_command("--years 3 --seed {seed}", input: orders) == first
  })
}

test "each line is answered before the next is typed" with scenarios {
  with_game(() => {
    game = start_command("--seed 1", has_terminal: true)
    expect becomes_true(1s, () => game.terminal_output().contains("Week 1 forecast"))
    game.type_text("\n")
    expect becomes_true(1s, () => game.terminal_output().contains("Week 2 forecast"))
    game.type_text("quit\n")
    expect game.wait_for_exit(1s) == 0
  })
}

test "the game ends quietly with its input, and refuses a bad option" with scenarios {
  with_game(() => {
    ended = run_command("", input: "hop\nhelp")
    expect ended.exit_code == 0 and ended.stderr == ""
    expect ended.stdout.contains("That isn't a command") and ended.stdout.contains("stop playing")
    expect run_command("--seed frog").exit_code == 2
    expect run_command("--years 0").exit_code == 2
  })
}

test "an order for too many clutches is refused, and costs none" with scenarios {
  with_game(() => {
    printed = run_command("--seed 1", input: "lay rut 7\nlay rut 6\n").stdout
    expect printed.contains("You don't have that many clutches.")
    expect printed.contains("Brood #1: 240 eggs in foam at Rut.")
  })
}

const readme: Str = embed "../README.md"

test "the example in README.md is what the game prints" with scenarios {
  with_game(() => {
    orders = "lay hoofprint\nlay claypan 3\nlay lily 2\nnext 5\n"
    expect readme.contains("printf '{orders.replace("\n", `\n`)}' | tmp/main --seed 11\n")

    printed = run_command("--seed 11", input: orders).stdout
    report = printed[(printed.find_bytes("-- Week 5") else panic("five weeks passed"))..]
    indented = report.lines().map(line => if line.is_empty() { "" } else { "    {line}" })
    expect readme.contains(indented.join("\n"))
  })
}

// The transcripts are the owner's own examples of what the game should print.
const transcripts = embed "transcripts/"

fn expect_transcript(name: Str, options: Str, orders: Str) {
  (_, expected) = transcripts.first_where(file => file.0 == "{name}.txt") else panic("it's missing")
  with_game(() => {
    ended = run_command(options, input: orders)
    expect ended.exit_code == 0 and ended.stdout == expected.utf8_lossy()
  })
}

test "a drying pool is dug, and look shows it with the week's news" with scenarios {
  orders = "lay claypan 2\nnext 3\ndig claypan\nlook\nnext 2\nledger\n"
  expect_transcript("dig_drying_pool", "--seed 11", orders)
}

test "a dry pool is dug, and the nest in it hatches" with scenarios {
  expect_transcript("dig_dry_pool", "--seed 11", "next 5\nlay rut\ndig rut\nlook\nnext\n")
}

test "two dams keep fish out of Lily for two weeks, and no longer" with scenarios {
  orders = "next\nlay lily 2\ndam oxbow lily\nDAM w l\nnext\nledger\nnext 2\n"
  expect_transcript("dam_two_floods", "--seed 33", orders)
}

test "a nest is saved only where no other channel floods its pool" with scenarios {
  orders = "next\nlay lily\nlay oxbow\ndam lily oxbow\ndam o cr\nnext\nledger\n"
  expect_transcript("dam_nests", "--seed 21", orders)
}

test "mistaken and refused jobs cost nothing" with scenarios {
  orders = "dig\ndig creek\ndig lily 2\ndam lily\ndam rut lily\ndam oxbow c\n"
    + "dig hoofprint\ndam c s\ndam sedge claypan\ndig claypan\ndig claypan\ndam c s\nlook\n"
  expect_transcript("mistakes_and_refusals", "--seed 11", orders)
}

test "a dam that's built after a flood leaves that week's news as it was" with scenarios {
  orders = "next 2\ndam lily oxbow\nlook\nnext\n"
  expect_transcript("dam_after_flood", "--seed 21", orders)
}

test "there are no jobs between seasons, and an unused one doesn't carry over" with scenarios {
  orders = "lay lily 2\nlay claypan 4\ndig oxbow\nnext 16\ndig oxbow\ndam lily oxbow\nnext\n"
  expect_transcript("between_seasons", "--seed 11 --years 2", orders)
}

test "a dam ends with the season, whose last report has no jobs" with scenarios {
  orders = "next 7\nlay lily 6\nnext 8\ndam lily oxbow\nnext\n"
  expect_transcript("dam_last_week", "--seed 219 --years 1", orders)
}

test "called frogs are in look and the ledger, and not in the next week's report" with scenarios {
  orders = "lay lily\nlay sedge 5\nnext 6\ncall lily\nlook\nledger\nnext\n"
  expect_transcript("call_before_flood", "--seed 2", orders)
}

test "a call empties both broods of a pool, and a second call finds none" with scenarios {
  orders = "lay claypan\nlay claypan\nlay lily 4\nnext 5\nCALL C\ncall claypan\nlook\nnext\n"
  expect_transcript("call_two_broods", "--seed 3", orders)
}

test "eggs stay in their foam through a call, and hatch as usual" with scenarios {
  orders = "lay wallow\nnext 5\nlay wallow 2\ncall wal\nlook\nledger\nnext\n"
  expect_transcript("call_beside_nest", "--seed 2", orders)
}

test "a last tadpole is called out when no jobs are left" with scenarios {
  orders = "lay hoofprint\nlay lily 5\ndam lily oxbow\ndig sedge\nnext 5\ncall hoofprint\nlook\n"
  expect_transcript("call_without_jobs", "--seed 37", orders)
}

test "the week after the last tadpoles are called is reported in full" with scenarios {
  orders = "lay hoofprint 5\nlay rut\nnext 5\ncall rut\nnext\ncall rut\nnext\n"
  expect_transcript("call_last_tadpoles", "--seed 59 --years 2", orders)
}

test "mistaken calls, and calls to pools without tadpoles, cost nothing" with scenarios {
  orders = "call\ncall creek\ncall lily 2\ncall lily sedge\ncall oxbow\nlay rut\ncall rut\nledger\n"
  expect_transcript("call_mistakes", "--seed 11", orders)
}

test "a call that brings out no frogs says that the pool's tadpoles stayed" with scenarios {
  expect_transcript("call_too_small", "--seed 2", "lay oxbow\nnext 3\ncall oxbow\nnext\n")
}

test "the tadpoles that stay are counted after the frogs, and at each later call" with scenarios {
  orders = "lay hoofprint\nlay claypan 3\nlay lily 2\nnext 5\ncall lily\ncall lily\nledger\n"
  expect_transcript("call_leaves_some", "--seed 11", orders)
}

test "a single tadpole that stays is given with its weight" with scenarios {
  expect_transcript("call_leaves_one", "--seed 3", "lay rut\nnext 4\ncall rut\nlook\n")
}

test "those that stay are counted from each brood of the pool, but eggs aren't" with scenarios {
  orders = "lay wallow\nlay sedge\nnext 2\nlay wallow\nnext 2\nlay wallow\n"
    + "call wallow\nlook\ncall oxbow\n"
  expect_transcript("call_leaves_two_broods", "--seed 3", orders)
}

test "a pool that shows the depth of its brim can't be dug, and no job is used" with scenarios {
  expect_transcript("dig_looks_full", "--seed 7", "next 5\ndig lily\nlook\n")
}

test "a refused dig leaves both jobs, and having none is the first reason given" with scenarios {
  orders = "next 5\ndig sedge\ndam lily oxbow\ndam sedge oxbow\ndig sedge\n"
  expect_transcript("dig_keeps_job", "--seed 24", orders)
}

test "a pool that shows 1 cm less than its brim can be dug, once" with scenarios {
  orders = "next 4\ndig lily\nnext\ndig lily\ndig lily\nlook\n"
  expect_transcript("dig_one_cm_less", "--seed 67", orders)
}
