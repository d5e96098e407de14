// These tests run the real main on a simulated machine.
import server/scenarios { CommandResult, run_command }

test "a line is shown as it reaches the page" with scenarios {
  scenarios.run(main, autostart: false, () => {
    expect run_command("", input: "mend the bOat\n") == CommandResult { stdout: "mnd th bot\n" }
  })
}
