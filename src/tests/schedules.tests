// What `check` shows, and which schedules it and `fire` refuse. ../plan_file.tests has each line.
import server/scenarios { CommandResult, read_file, run_command }
import ../samples { cone_line, forgive_line, glaze_file, limit_lines, with_plain_limits }
import ./workshop { cooling_soak_schedule, in_workshop, run_on, short_schedule }

with scenarios

test "check shows the example's steps" {
  in_workshop(() => {
    stdout = """
      stage 1: heat from 20 to 540 °C at 150/h
      stage 2: heat from 540 to 600 °C at 60/h
      stage 3: heat from 600 to 1220 °C at 100/h
      stage 4: soak at 1220 °C for 20m
      stage 5: cool from 1220 to 1000 °C at 150/h
      stage 6: soak at 1000 °C for 30m
      stage 7: cool from 1000 to 80 °C at 100/h
      about 22h10m in all

      """
    expect run_command("check glaze.txt") == CommandResult { stdout }
  })
}

test "check shows a soak in the final cooling" {
  in_workshop(() => {
    stdout = """
      stage 1: heat from 20 to 60 °C at 300/h
      stage 2: cool from 60 to 59 °C at 10/h
      stage 3: soak at 59 °C for 10m
      stage 4: cool from 59 to 55 °C at 10/h
      about 48m in all

      """
    expect run_on(cooling_soak_schedule) == CommandResult { stdout }
  })
}

test "a schedule that's missing or wrong ends with 2" {
  in_workshop(() => {
    expect run_command("check nothing.txt")
      == CommandResult { exit_code: 2, stderr: "kiln: nothing.txt: no such file or folder\n" }

    expect run_on("soak 5m") == CommandResult {
      exit_code: 2,
      stderr: "kiln: schedule.txt: line 1: a soak has to come after a ramp\n",
    }
  })
}

test "a ramp that's too fast for a band on its way ends with 2" {
  stages = "ramp to 540 at 150/h\nramp to 1220 at 100/h\nramp to 80 at 100/h"
  stderr = "kiln: schedule.txt: line 2: 100/h is over the limit of 60/h at 540 °C\n"
  in_workshop(() => {
    expect run_on("{stages}\n{limit_lines()}") == CommandResult { exit_code: 2, stderr }
  })
}

test "a schedule of over 2,000,000 bytes is refused with 2, and starts nothing" {
  in_workshop(() => {
    largest = "{short_schedule()}\n#".pad_end(2_000_000)
    expect run_on(largest) == run_command("check short.txt")

    expect run_on("{largest} ", each("check schedule.txt", "fire schedule.txt f"))
      == CommandResult { exit_code: 2, stderr: "kiln: schedule.txt: it's too large\n" }
    expect read_file("f/firing.json") is none
  })
}

test "check shows every step of a schedule with a cone, and then when the cone is due" {
  glaze = glaze_file.utf8_lossy()
  bisque = "fire to cone 06 and accept 100%  # a bisque cone, and not cone 6"
  in_workshop(() => {
    steps = run_command("check glaze.txt").stdout
    expect run_on("{glaze}{cone_line}")
      == CommandResult { stdout: "{steps}cone 6 is due in stage 4, after about 10h53m\n" }
    expect run_on("{bisque}\n{glaze}")
      == CommandResult { stdout: "{steps}cone 06 is due in stage 3, after about 8h35m\n" }
  })
}

test "the cone may be due with stages of heating still to come" {
  schedule = with_plain_limits("""
    ramp to 1200 at 120/h
    soak 1h
    ramp to 1270 at 50/h
    soak 15m
    ramp to 1300 at 30/h
    soak 1h
    ramp to 100 at 150/h
    fire to cone 10 and accept 50%
    """)
  stdout = """
    stage 1: heat from 20 to 1200 °C at 120/h
    stage 2: soak at 1200 °C for 1h
    stage 3: heat from 1200 to 1270 °C at 50/h
    stage 4: soak at 1270 °C for 15m
    stage 5: heat from 1270 to 1300 °C at 30/h
    stage 6: soak at 1300 °C for 1h
    stage 7: cool from 1300 to 100 °C at 150/h
    about 22h29m in all
    cone 10 is due in stage 4, after about 12h27m

    """
  in_workshop(() => { expect run_on(schedule) == CommandResult { stdout } })
}

test "a forecast leaves out the final cooling, and is refused only below the accepted share" {
  schedule = with_plain_limits("""
    ramp to 1100 at 150/h
    ramp to 1204 at 60/h
    soak 22m
    ramp to 1190 at 150/h
    soak 2h
    ramp to 80 at 100/h
    fire to cone 6 and accept 91%
    """)
  stdout = """
    stage 1: heat from 20 to 1100 °C at 150/h
    stage 2: heat from 1100 to 1204 °C at 60/h
    stage 3: soak at 1204 °C for 22m
    stage 4: cool from 1204 to 1190 °C at 150/h
    stage 5: soak at 1190 °C for 2h
    stage 6: cool from 1190 to 80 °C at 100/h
    about 22h30m in all
    cone 6 only gets to 91%

    """
  in_workshop(() => {
    expect run_on(schedule) == CommandResult { stdout }
    stderr = "kiln: schedule.txt: cone 6 only gets to 91%, which is below the accepted share\n"
    expect run_on(schedule.replace("91%", "92%"), each("check schedule.txt", "fire schedule.txt f"))
      == CommandResult { exit_code: 2, stderr }
    expect read_file("f/firing.json") is none
  })
}

test "a wrong cone or share, or a dip with a cone, ends with 2 and starts nothing" {
  glaze = glaze_file.utf8_lossy()
  dip = "ramp to 1220 at 100/h\nsoak 20m\nramp to 1050 at 150/h\nramp to 1100 at 100/h\nsoak 2h"
  (schedule, problem) = each(
    ("{glaze}fire to cone 07 and accept 90%", "line 17: expected a cone"),
    ("{glaze}fire to cone 6 and accept 49%", "line 17: expected a share"),
    (with_plain_limits("{dip}\nramp to 80 at 100/h\n{cone_line}"), "line 3: a cone forbids"),
  )
  in_workshop(() => {
    result = run_on(schedule, each("check schedule.txt", "fire schedule.txt f"))
    expect result.exit_code == 2 and result.stdout == "" and result.stderr.contains(problem)
    expect read_file("f/firing.json") is none
  })
}

// This dries the tiles overnight, and then fires them.
const drying_stages = """
  ramp to 90 at 60/h
  soak 8h
  ramp to 540 at 150/h
  ramp to 600 at 60/h
  ramp to 1220 at 100/h
  soak 20m
  ramp to 80 at 100/h
  """

const low_stages = "ramp to 90 at 60/h\nsoak 2h\nramp to 40 at 10/h"

test "check prints nothing new for a schedule that forgives outages" {
  drying = with_plain_limits(drying_stages)
  drying_steps = """
    stage 1: heat from 20 to 90 °C at 60/h
    stage 2: soak at 90 °C for 8h
    stage 3: heat from 90 to 540 °C at 150/h
    stage 4: heat from 540 to 600 °C at 60/h
    stage 5: heat from 600 to 1220 °C at 100/h
    stage 6: soak at 1220 °C for 20m
    stage 7: cool from 1220 to 80 °C at 100/h
    about 31h6m in all

    """
  low_steps = """
    stage 1: heat from 20 to 90 °C at 60/h
    stage 2: soak at 90 °C for 2h
    stage 3: cool from 90 to 40 °C at 10/h
    about 8h10m in all

    """
  in_workshop(() => {
    expect run_on("{drying}\n{forgive_line}\n") == CommandResult { stdout: drying_steps }
    expect run_on("forgive outages below 600 for 1h30m  # the highest\n{drying}\n{cone_line}\n")
      == CommandResult { stdout: "{drying_steps}cone 6 is due in stage 6, after about 19h35m\n" }
    expect run_on("{with_plain_limits(low_stages)}\nforgive outages below 30 for 1s\n")
      == CommandResult { stdout: low_steps }
  })
}

test "a bad or second line that forgives outages ends with 2, and starts nothing" {
  (stages, lines, problem) = each(
    (drying_stages, "forgive outages below 601 for 12h", "line 13: expected whole degrees"),
    (low_stages, "forgive outages below 200", "line 9: expected a line like 'forgive"),
    (drying_stages, "{forgive_line}\nforgive outages below 100 for 24h", "line 14: this limit"),
    (drying_stages, "ignore outages below 200 for 12h", "give up, fire or forgive\n"),
  )
  in_workshop(() => {
    command = each("check schedule.txt", "fire schedule.txt f")
    result = run_on("{with_plain_limits(stages)}\n{lines}\n", command)
    expect result.exit_code == 2 and result.stdout == "" and result.stderr.contains(problem)
    expect read_file("f/firing.json") is none
  })
}
