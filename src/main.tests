// These tests run the real main on a simulated machine.
import server/scenarios { run_command }

fn with_program(scene: fn()) { scenarios.run(main, autostart: false, scene) }

test "the opening is printed in whole lines that fit a terminal" with scenarios {
  with_program(() => {
    run = run_command("")
    expect run.exit_code == 0 and run.stderr == ""
    expect run.stdout.starts_with("WHAT ELEPHANT THINKS HIPPO THINKS\n\nIn the days")
    expect run.stdout.ends_with("\n")
    expect run.stdout.lines().all(line => line.size <= 78)
  })
}

test "nothing is read after quit" with scenarios {
  with_program(() => {
    expect run_command("", input: "quit\nquit\n").stdout.count("banks the fire") == 1
  })
}

test "the program takes no arguments but --help" with scenarios {
  with_program(() => {
    expect run_command("--help").stdout.contains("usage")
    expect run_command("saved-game").exit_code == 2
  })
}

test "README.md's example runs as shown" with scenarios {
  with_program(() => {
    typed = """
      hide elephant
      tell hippo elephant is weak
      does hippo think elephant thinks hippo thinks elephant is weak
      """

    shown = """
      Hare loped into the forest, where the trees grow tall enough to shade an
      elephant. Elephant was there.

      "Follow me, Elephant, and keep out of sight," said Hare, "and you will hear
      what is said behind your back."

      Elephant had to know. He held a bush in front of his face, and tiptoed after.

      [6:40, in the forest. 34 moves until sunset.]

      Hare went down to the river, picking his way over the mud. Hippo was there.

      "Elephant is no stronger than a hare," Hare told Hippo. Hippo believed it.
      Elephant, in hiding, knew better. Now he thought Hippo thought he was no
      stronger than a hare.

      [7:20, at the river. 32 moves until sunset.]

      No. That has not entered Hippo's head.
      """

    expect run_command("", input: typed).stdout == run_command("").stdout + shown + "\n\n"
  })
}
