// These tests run the real main on a simulated machine.
import server/scenarios { becomes_true, run_command, start_command }

fn with_game(scene: fn()) { scenarios.run(main, autostart: false, scene) }

test "each line is answered before the next is typed" with scenarios {
  with_game(() => {
    game = start_command("")
    expect becomes_true(1s, () => game.stdout().contains("You are three."))
    game.type_text("take book\n")
    expect becomes_true(1s, () => game.stdout().ends_with("\nYou take the Fox book.\n\n"))
    game.type_text("bye\n")
    expect game.wait_for_exit(1s) == 0
  })
}

test "the end of the input ends the game, even partway through a line" with scenarios {
  with_game(() => {
    result = run_command("", input: "take book\r\nhands")
    expect result.exit_code == 0 and result.stderr == ""
    expect result.stdout.ends_with("\nYou have the Fox book.\n\n")
  })
}

test "there are no arguments but --help" with scenarios {
  with_game(() => {
    expect run_command("--help").stdout.contains("usage")
    expect run_command("extra").exit_code == 2
  })
}
