// These tests run the real main on a simulated machine.
import server/scenarios { run_command }

fn with_program(scene: fn()) { scenarios.run(main, autostart: false, scene) }

test "the opening is printed in whole lines that fit a terminal" with scenarios {
  with_program(() => {
    run = run_command("")
    expect run.exit_code == 0 and run.stderr == ""
    expect run.stdout.starts_with("WHAT ELEPHANT THINKS HIPPO THINKS\n\nIn the days")
    expect run.stdout.ends_with("\n")
    expect run.stdout.lines().all(line => line.size <= 78)
  })
}

test "nothing is read after quit" with scenarios {
  with_program(() => {
    expect run_command("", input: "quit\nquit\n").stdout.count("banks the fire") == 1
  })
}

test "the program takes no arguments but --help" with scenarios {
  with_program(() => {
    expect run_command("--help").stdout.contains("usage")
    expect run_command("saved-game").exit_code == 2
  })
}
