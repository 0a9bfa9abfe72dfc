// These tests run the real main on a simulated machine.
import server/scenarios { run_command }

const readme: [u8] = embed "../README.md"

fn with_program(scene: fn()) { scenarios.run(main, autostart: false, scene) }

test "the game stops at quit, or when the input ends" with scenarios {
  with_program(() => {
    left = run_command("", input: "quit\nxyzzy\n")
    expect left.exit_code == 0
    expect left.stdout.contains("go to see about your bread.")
    expect left.stdout.ends_with("0 of 8 errands by 8:00, with 0 slips and 0 hints.\n\n")

    cut_off = run_command("", input: "")
    expect cut_off.exit_code == 0
    expect cut_off.stdout.starts_with("SPEAKING UNDER THE CROWN\n")
  })
}

test "a seed repeats its day, and has to be in range" with scenarios {
  with_program(() => {
    input = "go garden\nlisten\nerrands\nhelp\nwords\nQueen, vel nel paneri\nquit\n"
    first = run_command("--seed 7", input: input)
    expect run_command("--seed 7", input: input) == first
    expect run_command("--seed 8", input: input) != first
    expect first.stdout.lines().all(line => line.char_count() <= 79)
    expect run_command("--seed -1").exit_code == 2
  })
}

test "a typed escape sequence isn't sent back to the terminal" with scenarios {
  with_program(() => {
    stdout = run_command("", input: "Queen, \u{1b}[Avel nel paneri\n").stdout
    expect stdout.contains("[avel") and not stdout.contains("\u{1b}")
  })
}

test "a dialect's number has the range of a seed, and needs no seed" with scenarios {
  with_program(() => {
    for number in ["x", "-1", "4294967296"] {
      refused = run_command("--dialect {number}")
      expect refused.exit_code == 2 and refused.stdout == ""
      expect refused.stderr == run_command("--seed {number}").stderr.replace("seed", "dialect")
    }

    for number in ["0", "7", "4294967295"] {
      played = run_command("--dialect {number}", input: "quit\n")
      expect played.exit_code == 0
      expect played.stdout.contains(" in dialect {number}: 0 of 8 errands")
    }

    expect run_command("--seed 1 --dialect 7", input: "quit\n").stdout
      .ends_with("\nDay 1 in dialect 7: 0 of 8 errands by 8:00, with 0 slips and 0 hints.\n\n")
  })
}

test "the opening says how to play the day again" with scenarios {
  with_program(() => {
    for options in ["--seed 1", "--seed 1 --dialect 0", "--seed 4294967295 --dialect 4294967295"] {
      expect run_command(options, input: "").stdout
        .starts_with("SPEAKING UNDER THE CROWN\nTo play this day again, use {options}.\n\n")
    }
  })
}

test "the options in any opening play that day again, word for word" (seed: u32, dialect: u32)
    with scenarios {
  given = [each("", "--dialect {dialect}"), each("", "--seed {seed}")].join(" ")
  input = each("", "listen\nQueen, val nel paneri\ngo garden\nlisten\nhint\nhint\nlook\nquit\n")
  with_program(() => {
    first = run_command(given, input: input)
    offers =
      first.stdout.lines().filter_map(row => row.strip_prefix("To play this day again, use "))
    expect offers.size == 1
    expect run_command(offers[0].trim_suffix("."), input: input) == first
  })
}

test "the README's first day runs as shown" with scenarios {
  (_, some(rest)) = readme.utf8_lossy().cut_text("## A first day") else panic("no such section")
  paragraphs = rest.cut_text("\n\n## ").0.split_text("\n\n").list()
  blocks = paragraphs
    .filter(each => each.starts_with("    "))
    .map(block => block.lines().map(row => row[4..]).join("\n"))
  typed = paragraphs.filter_map(each => each.cut_text("Type `").1).map(each => each.cut('`').0)
  expect blocks[0] == "stet build\ntmp/main --seed 1" and typed.size == 2

  with_program(() => {
    var screen = run_command("--seed 1", input: typed.join("\n")).stdout
    for block in blocks[1..] {
      expect screen.contains("\n\n{block}\n\n")
      screen = screen.cut_text(block).1 else panic("it was just found")
    }

    expect screen == "\n\n"
  })
}
