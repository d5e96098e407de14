// These tests run the real main on a simulated machine.
import server/scenarios { becomes_true, run_command, start_command }

fn with_game(scene: fn()) { scenarios.run(main, autostart: false, scene) }

test "each line is answered as it's typed" with scenarios {
  with_game(() => {
    process = start_command("")
    process.type_text("milk the gOat\n")
    expect becomes_true(1s, () => process.stdout().contains("1. mlk th got"))
    process.type_text("send\n")
    expect becomes_true(1s, () => process.stdout().contains("mlk th got  ->  milk the goat"))
    process.type_text("quit\n")
    expect process.wait_for_exit(1s) == 0
  })
}

test "the game ends with its input, and refuses an unknown option" with scenarios {
  with_game(() => {
    expect run_command("", input: "send").exit_code == 0
    refused = run_command("--vowels")
    expect refused.exit_code == 2 and refused.stdout == "" and refused.stderr.contains("--vowels")
  })
}

test "the terminal shows the desk's answers as they are, and nothing else" with scenarios {
  lines = ["mend the gate, mEnd the nets", "milk the zebra", "sOw corn", "undo", "send", "second"]
  var session = Desk(7)
  var expected = "{session.greeting()}\n\n"
  for line in lines { expected.add("{session.answer(line)}\n\n") }

  input = lines.join(each("\n", "\r\n"))
  with_game(() => {
    expect run_command("--seed 7", input: input).stdout == expected
  })
}

test "a year that's left by quit, in any month, can be played again from what it showed"
    with scenarios {
  input = "milk the gOat\nsend\n".repeat(each(0..=12)) + "quit\n"
  with_game(() => {
    played = run_command("", input: input).stdout
    (_, some(rest)) = played.cut_text("--seed ") else panic("the year's number is never shown")
    expect run_command("--seed {rest.cut(' ').0}", input: input).stdout == played
  })
}
