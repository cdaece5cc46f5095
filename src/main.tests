// These tests run the real main on a simulated machine.
import server/scenarios { run_command }

fn with_game(scene: fn()) { scenarios.run(main, autostart: false, scene) }

test "quit ends the game, and later lines aren't obeyed" with scenarios {
  with_game(() => {
    played = run_command("", input: "quit\nhelp\n")
    expect played.exit_code == 0 and played.stderr == ""
    expect played.stdout.ends_with("You switch off the marquee and go home.\n\n")
  })
}

test "the game goes on after a line that isn't text, and ends with its input" with scenarios {
  with_game(() => {
    played = run_command("", input: concat([[u8(255), 10], "help"]))
    expect played.exit_code == 0
    expect played.stdout.contains("That isn't a command.") and played.stdout.contains("COMMANDS")
  })
}

test "an unknown option is refused" with scenarios {
  with_game(() => { expect run_command("--popcorn").exit_code == 2 })
}

test "the game ends by itself when the money runs out" with scenarios {
  with_game(() => {
    played = run_command("--seed 1", input: "next\n".repeat(9))
    expect played.exit_code == 0 and played.stdout.count("AT THE BOX OFFICE") == 4
    expect played.stdout.contains(
      "THE END, after 4 weeks, with -$600.00\nThe bank chains the doors."
    )
  })
}
