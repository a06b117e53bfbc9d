// These tests run the real main on a simulated machine.
import server/scenarios { CommandResult, becomes_true, run_command, start_command }

fn with_game(scene: fn()) { scenarios.run(main, autostart: false, scene) }

test "a seed repeats its game" with scenarios {
  with_game(() => {
    orders = "next 5\n"
    expect run_command("--seed 1", input: orders) == run_command("--seed 1", input: orders)
    expect run_command("--seed 1", input: orders) != run_command("--seed 2", input: orders)
  })
}

test "the seed that a game chose for itself repeats all of its years" with scenarios {
  with_game(() => {
    deal = "lay rut\nlay claypan\nlay wallow\nlay sedge\nlay lily\n".repeat(8)
    orders = "{deal}next 16\n\n".repeat(3)
    first = run_command("--years 3", input: orders)
    seed = first.stdout.cut_last(' ').1?.trim_suffix(".\n") else ""
    expect first.stdout.contains("Year 3 of 3") and first.stdout.contains("(seed {seed})")
    expect run_command("--years 3 --seed {seed}", input: orders) == first
  })
}

test "each line is answered before the next is typed" with scenarios {
  with_game(() => {
    game = start_command("--seed 1", has_terminal: true)
    expect becomes_true(1s, () => game.terminal_output().contains("Week 1 forecast"))
    game.type_text("\n")
    expect becomes_true(1s, () => game.terminal_output().contains("Week 2 forecast"))
    game.type_text("quit\n")
    expect game.wait_for_exit(1s) == 0
  })
}

test "the game ends quietly with its input, and refuses a bad option" with scenarios {
  with_game(() => {
    ended = run_command("", input: "hop\nhelp")
    expect ended.exit_code == 0 and ended.stderr == ""
    expect ended.stdout.contains("That isn't a command") and ended.stdout.contains("stop playing")
    expect run_command("--seed frog").exit_code == 2

    refused = run_command("--years 0")
    expect refused.exit_code == 2 and refused.stdout == "" and refused.stderr.contains("--years")
  })
}

test "an order for too many clutches is refused, and costs none" with scenarios {
  with_game(() => {
    printed = run_command("--seed 1", input: "lay rut 7\nlay rut 6\n").stdout
    expect printed.contains("You don't have that many clutches.")
    expect printed.contains("Brood #1: 240 eggs in foam at Rut.")
  })
}

const readme: Str = embed "../README.md"

test "the example in README.md is what the game prints" with scenarios {
  with_game(() => {
    orders = "lay hoofprint\nlay claypan 3\nlay lily 2\nnext 5\n"
    expect readme.contains("printf '{orders.replace("\n", `\n`)}' | tmp/main --seed 11\n")

    printed = run_command("--seed 11", input: orders).stdout
    report = printed[(printed.find_bytes("-- Week 5") else panic("five weeks passed"))..]
    indented = report.lines().map(line => if line.is_empty() { "" } else { "    {line}" })
    expect readme.contains(indented.join("\n"))
  })
}

// Each file in transcripts/ is one of the owner's example games. Its first line says what it shows,
// and its second is the command. After those, a line that starts with ">" is an order, and all the
// rest is what the game has to print.
const transcripts: [(Str, Str)] = embed "transcripts/"

data Transcript { options: Text, orders: Text = "", printed: Text = "" }

fn read_transcript(name: Str) -> Transcript {
  (_, text) = transcripts.first_where(file => file.0 == name) else panic("it's missing")
  lines = text.lines()
  options = lines[1].strip_prefix("$ puddles ") else panic("the second line is the command")
  var transcript = Transcript { options }
  for line in lines[2..] {
    if line.strip_prefix(">") is some(order) {
      transcript.orders.add("{order.trim_prefix(" ")}\n")
    } else {
      transcript.printed.add("{line}\n")
    }
  }

  transcript
}

test "each example game is printed exactly as its transcript has it" with scenarios {
  name = each(transcripts.map(file => file.0))
  game = read_transcript(name)
  with_game(() => {
    expect run_command(game.options, input: game.orders) == CommandResult { stdout: game.printed }
  })
}
