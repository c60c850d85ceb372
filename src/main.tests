// These tests run the real main on a simulated machine.
import server/scenarios { CommandResult, run_command, write_file }
import ./samples { glaze_file }

with scenarios

fn in_workshop(scene: fn()) {
  scenarios.run(main, autostart: false, files: [("glaze.txt", glaze_file)], scene)
}

test "check accepts the example" {
  in_workshop(() => {
    expect run_command("check glaze.txt")
      == CommandResult { stdout: "7 stages, all within the limits\n" }
  })
}

test "a schedule that's missing or wrong ends with 2" {
  in_workshop(() => {
    expect run_command("check nothing.txt")
      == CommandResult { exit_code: 2, stderr: "kiln: nothing.txt: no such file or folder\n" }

    write_file("bad.txt", "soak 5m")
    expect run_command("check bad.txt") == CommandResult {
      exit_code: 2,
      stderr: "kiln: bad.txt: line 1: a soak has to come after a ramp\n",
    }
  })
}
