// These tests run the real main on a simulated machine.
import server/scenarios { becomes_true, run_command, start_command }

test "it explains itself, and takes no arguments" with scenarios {
  scenarios.run(main, autostart: false, () => {
    expect run_command("--help").stdout.contains("test viewer")
    expect run_command("reel.txt").exit_code == 2
  })
}

test "it plays until quit, or the end of the input" with scenarios {
  scenarios.run(main, autostart: false, () => {
    quitting = run_command("", input: "order 3\r\n\nquit\nclear\n")
    expect quitting.stdout.ends_with("Your cut (4 beats): 3a-d\n\nYou switch off the lamp.\n\n")
    expect quitting.exit_code == 0

    ending = run_command("", input: concat([[0xff, 0], "\nclear"]))
    expect ending.stdout.ends_with("Your cut is empty.\n\n")
    expect ending.exit_code == 0
  })
}

test "it prompts only at a terminal, and answers each line as it comes" with scenarios {
  scenarios.run(main, autostart: false, () => {
    expect not run_command("", input: "bin\n").stdout.contains("\n> ")

    game = start_command("", has_terminal: true)
    game.type_text("who has the ring?\n")
    expect becomes_true(1s, () => game.terminal_output().contains("from the butler to the heroine"))
    expect becomes_true(1s, () => game.terminal_output().ends_with("\n> "))
    game.type_text("quit\n")
    expect game.wait_for_exit(1s) == 0
  })
}
