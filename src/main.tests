// These tests run the real main on a simulated machine.
import server/scenarios { run_command }

fn with_program(scene: fn()) { scenarios.run(main, autostart: false, scene) }

test "the game stops at quit, or when the input ends" with scenarios {
  with_program(() => {
    left = run_command("", input: "quit\nxyzzy\n")
    expect left.exit_code == 0
    expect left.stdout.contains("go to see about your bread.")
    expect left.stdout.ends_with("0 of 8 errands by 8:00, with 0 slips and 0 hints.\n\n")

    cut_off = run_command("", input: "")
    expect cut_off.exit_code == 0
    expect cut_off.stdout.starts_with("SPEAKING UNDER THE CROWN\n")
  })
}

test "a seed repeats its day, and has to be in range" with scenarios {
  with_program(() => {
    input = "go garden\nlisten\nerrands\nhelp\nwords\nQueen, vel nel paneri\nquit\n"
    first = run_command("--seed 7", input: input)
    expect run_command("--seed 7", input: input) == first
    expect run_command("--seed 8", input: input) != first
    expect first.stdout.lines().all(line => line.char_count() <= 79)
    expect run_command("--seed -1").exit_code == 2
  })
}

test "a typed escape sequence isn't sent back to the terminal" with scenarios {
  with_program(() => {
    stdout = run_command("", input: "Queen, \u{1b}[Avel nel paneri\n").stdout
    expect stdout.contains("[avel") and not stdout.contains("\u{1b}")
  })
}
