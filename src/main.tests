// These helpers run the real main on a simulated machine. The tests that use them are in commands/.
import server/scenarios { CommandResult, run_command, start_command }

pub fn with_tool(scene: fn()) { scenarios.run(main, autostart: false, scene) }

pub fn expect_reply(arguments: Str, exit_code: Int, stdout: Str = "", stderr: Str = "") {
  expect run_command(arguments) == CommandResult { exit_code, stdout, stderr }
}

pub const make_dot = "make dot.puzzle 'r==n/2&&c==n/2' --colors white,red --says 'A red dot in the middle.' --sizes odd --size 5"

test "a reader that goes away ends the tool with 141" with scenarios {
  with_tool(() => {
    process = start_command("draw r")
    process.close_output()
    expect process.wait_for_exit(1m) == 141
  })
}
