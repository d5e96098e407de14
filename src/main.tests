// These tests run the real main on a simulated machine.
import server/scenarios { becomes_true, run_command, start_command }

fn with_game(scene: fn()) { scenarios.run(main, autostart: false, scene) }

test "each line is answered as it's typed" with scenarios {
  with_game(() => {
    process = start_command("")
    process.type_text("milk the gOat\n")
    expect becomes_true(1s, () => process.stdout().contains("1. mlk th got"))
    process.type_text("send\n")
    expect becomes_true(1s, () => process.stdout().contains("mlk th got  ->  milk the goat"))
    process.type_text("quit\n")
    expect process.wait_for_exit(1s) == 0
  })
}

test "the game ends with its input, and refuses an unknown option" with scenarios {
  with_game(() => {
    expect run_command("", input: "send").exit_code == 0
    expect run_command("--vowels").exit_code == 2
  })
}
