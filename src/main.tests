// These tests run the real main on a simulated machine.
import server/scenarios { CommandResult, run_command, write_file }
import ./samples { glaze_file }

with scenarios

fn in_workshop(scene: fn()) {
  scenarios.run(main, autostart: false, files: [("glaze.txt", glaze_file)], scene)
}

test "check shows the example's steps" {
  in_workshop(() => {
    stdout = """
      stage 1: heat from 20 to 540 °C at 150/h
      stage 2: heat from 540 to 600 °C at 60/h
      stage 3: heat from 600 to 1220 °C at 100/h
      stage 4: soak at 1220 °C for 20m
      stage 5: cool from 1220 to 1000 °C at 150/h
      stage 6: soak at 1000 °C for 30m
      stage 7: cool from 1000 to 80 °C at 100/h
      about 22h10m in all

      """
    expect run_command("check glaze.txt") == CommandResult { stdout }
  })
}

test "a schedule that's missing or wrong ends with 2" {
  in_workshop(() => {
    expect run_command("check nothing.txt")
      == CommandResult { exit_code: 2, stderr: "kiln: nothing.txt: no such file or folder\n" }

    write_file("bad.txt", "soak 5m")
    expect run_command("check bad.txt") == CommandResult {
      exit_code: 2,
      stderr: "kiln: bad.txt: line 1: a soak has to come after a ramp\n",
    }
  })
}
