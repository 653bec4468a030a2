// These tests run the real main on a simulated machine.
import server/scenarios { CommandResult, run_command, write_file }

fn with_tool(scene: fn()) { scenarios.run(main, autostart: false, scene) }

test "check accepts a good net, and says where a bad one goes wrong" with scenarios {
  with_tool(() => {
    write_file("good.net", "place shed holds batches\n")
    expect run_command("check good.net")
      == CommandResult { stdout: "The net is well formed, with 1 place and 0 steps.\n" }

    write_file("bad.net", "\nplace shed\n")
    expect run_command("check bad.net") == CommandResult {
      exit_code: 2,
      stderr: "teanet: bad.net:2: expected `holds`, but the line ends\n",
    }

    expect run_command("check x")
      == CommandResult { exit_code: 2, stderr: "teanet: x: no such file or folder\n" }
  })
}
