// These tests run the real main on a simulated machine.
import server/scenarios { run_command }

fn with_program(scene: fn()) { scenarios.run(main, autostart: false, scene) }

test "the game stops at quit, or when the input ends" with scenarios {
  with_program(() => {
    left = run_command("", input: "quit\nxyzzy\n")
    expect left.exit_code == 0
    expect left.stdout.contains("go to see about your bread.")
    expect left.stdout.ends_with("0 of 8 errands by 8:00, with 0 slips and 0 hints.\n\n")

    cut_off = run_command("", input: "")
    expect cut_off.exit_code == 0
    expect cut_off.stdout.starts_with("SPEAKING UNDER THE CROWN\n")
  })
}
