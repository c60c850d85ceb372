// What counts as an outage, how it's measured, and when it gives the firing up.
import sim
import server/scenarios {
  CommandResult, main_host, move_clock, run_command, start_command, wait, write_file,
}
import ../samples { plan_with_dip }
import ./on_target {
  after_outage, fired_until, first_steps, follow_until, glaze_after_8m_of_soak, glaze_at_stage,
}
import ./workshop {
  account_file, boot_id, fire_and_cut_power, in_workshop, resume_to_end, short_schedule,
}

with scenarios

test "a runner that's frozen has an outage" {
  in_workshop(() => {
    runner = start_command("fire short.txt f")
    wait(5m)
    main_host().pause(30m)
    expect runner.wait_for_exit(2h) == 0
    expect account_file().contains("OUTAGE: no readings for 30m")
    expect account_file().contains("Reheating gently")
  })
}

test "a late reading is an outage only if it's over two minutes after the last" {
  (pause, is_outage) = each((104s, false), (106s, true))
  in_workshop(() => {
    runner = start_command("fire short.txt f")
    wait(5m + 15s)
    main_host().pause(pause)
    expect runner.wait_for_exit(1h) == 0
    expect account_file().contains("OUTAGE") == is_outage
  })
}

test "setting the date doesn't hurry a soak, or make an outage" {
  in_workshop(() => {
    runner = start_command("fire short.txt f")
    wait(12m)
    move_clock(each(5h, -5h))
    wait(5m)
    expect not account_file().contains("Stage 2")
    expect runner.wait_for_exit(1h) == 0
    expect not account_file().contains("OUTAGE")
  })
}

test "a gap of unknown length is an outage, even if it looks short and the runner never died" {
  in_workshop(() => {
    // A machine that has just booted can only vouch for the minute that it has been up.
    runner = start_command("fire short.txt f")
    wait(45s)
    write_file(boot_id, "second boot\n")
    move_clock(-1h)
    expect runner.wait_for_exit(1h) == 3
    expect account_file().contains("OUTAGE: no readings for at least 1m.")
    expect account_file().contains("Giving up: the clock has gone back")
  })
}

test "an outage goes by the firing's speed, both for its length and for the heat lost" {
  sim.set_max_delay(0ms)  // The speed would multiply the time that the fakes take.
  (speed, away) = (each(1, 60), 1h + 10.5s)
  in_workshop(() => {
    runner = start_command("fire short.txt f --speed {speed}")
    wait((14m + 45s) / speed)
    runner.signal(:kill)
    wait(away / speed)
    result = resume_to_end()
    expect result.stdout.contains("59.2 °C  OUTAGE: no readings for 1h25s.")
    expect result.exit_code == 0
  })
}

test "outages in a row are measured from the hottest reading" {
  var firing = glaze_after_8m_of_soak()
  expect after_outage(edit firing, 1210, 4m) == :carry_on
  expect after_outage(edit firing, 1200, 4m) == :reheat
  expect after_outage(edit firing, 950, 1h) == :reheat
  expect after_outage(edit firing, 900, 15m) == :give_up(:too_cold)
}

test "in a dip between two peaks, only the heat below the dip counts as lost" {
  var firing = fired_until(plan_with_dip(), now => now.course.stage == 1)
  expect after_outage(edit firing, 350, 90m) == :carry_on
  expect first_steps(firing, 1) == "stage 2: cool from 350 to 300 °C at 99/h"
  expect after_outage(edit firing, 250, 80m) == :reheat
  expect first_steps(firing, 1) == "stage 2: heat from 250 to 300 °C at 80/h"
}

test "on the rise after a dip, heat lost isn't measured from the earlier peak" {
  var firing = fired_until(plan_with_dip(), now => now.course.stage == 2)
  expect after_outage(edit firing, 285, 5m) == :carry_on
  expect after_outage(edit firing, 250, 1h) == :reheat
  expect first_steps(firing, 2) == """
    stage 3: heat from 250 to 300 °C at 80/h
    stage 3: heat from 300 to 450 °C at 99/h
    """
}

test "what a resumed firing does depends on how long it was left" {
  (away, exit_code, verdict) = each(
    (10s, 0, "Continuing"),
    (1h, 0, "Reheating gently"),
    (150m, 3, "degrees, and the limit is 20."),
    (4h, 3, "and the limit is 3h."),
  )
  in_workshop(() => {
    fire_and_cut_power(short_schedule(), after: 14m + 45s)
    wait(away)
    result = resume_to_end()
    expect result.exit_code == exit_code and result.stderr == ""
    expect result.stdout.contains("It was at 70 °C, in stage 2 with 4m of 10m soaked.")
    expect result.stdout.contains(verdict)
    expect account_file().ends_with(result.stdout)
    expect run_command("account f") == CommandResult { stdout: account_file() }
  })
}

test "giving up goes by the time away in all, across readings and stages" {
  var firing = glaze_at_stage(1)
  expect after_outage(edit firing, 540, 90m) == :carry_on
  follow_until(edit firing, now => now.course.stage == 3)
  expect after_outage(edit firing, 1220, 90m) == :carry_on
  expect after_outage(edit firing, 1220, 1s) == :give_up(:too_long)
}

test "a reboot that sets the date back gives the firing up" {
  in_workshop(() => {
    fire_and_cut_power(short_schedule(), after: 15m)
    write_file(boot_id, "second boot\n")
    move_clock(-1h)
    result = resume_to_end()
    expect result.exit_code == 3 and result.stdout.contains("the clock has gone back")
  })
}

test "giving up takes the final cooling's ramps, without its soaks" {
  var firing = glaze_after_8m_of_soak()
  expect after_outage(edit firing, 1100, 4h) == :give_up(:too_long)
  expect first_steps(firing, 2) == """
    stage 5: cool from 1100 to 1000 °C at 150/h
    stage 7: cool from 1000 to 80 °C at 100/h
    """
}

test "a kiln that has gone cold ends the firing at once" {
  var firing = glaze_at_stage(each(0..7))
  _ = after_outage(edit firing, 20, 9999h)
  expect firing.is_over()
}
