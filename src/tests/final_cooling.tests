// The final cooling is never reheated, and nothing holds it up for ever.
import server/scenarios { run_command, wait }
import ../account
import ../firing { Firing }
import ../samples { plan_with }
import ../stamp { Elapsed }
import ../units { Degrees, Span }
import ./on_target { after_outage, fired_until, first_steps, follow_until, glaze_at_stage }
import ./workshop {
  account_file, cooling_soak_schedule, fire_and_cut_power, in_workshop, resume_and_kill,
  resume_to_end, short_schedule,
}

with scenarios

test "in the final cooling the target follows the kiln down, and never goes back up" {
  var firing = glaze_at_stage(4)
  firing.follow(1100, 0s)
  firing.follow(1200, 30s)
  expect firing.course.target == 1100
}

test "a firing that's resumed in its final cooling isn't reheated" {
  in_workshop(() => {
    fire_and_cut_power(short_schedule(), after: 22m)
    wait(10m)
    result = resume_to_end()
    expect result.exit_code == 0 and result.stdout.contains("Cooling on from here")
    expect not result.stdout.contains("heat")
  })
}

test "each quick restart takes the final cooling down by 0.001 degrees, or by its rate if more" {
  cases: List<(Span, Degrees)> = [(0s, 0.001), (100ms, 0.001), (719ms, 0.001), (720ms, 0.002)]
  (away, step) = cases[each(0..cases.size)]
  var firing = Firing.start(plan_with("ramp to 1000 at 60/h\nramp to 900 at 10/h"), 1000)
  follow_until(edit firing, now => now.course.target < 995)
  from = firing.course.target
  for _ in 0..300 {
    expect after_outage(edit firing, firing.course.target, away) == :keep_cooling
  }

  expect firing.course.target == from - step * 300
}

test "a firing that's given up cools, even if its runner is killed again and again" {
  in_workshop(() => {
    fire_and_cut_power(short_schedule(give_up_after: "1m"), after: 14m + 45s)

    // No runner lives to take a second reading, and no order lapses.
    resume_and_kill(times: 50, alive_for: 25s, dead_for: 5s)
    expect run_command("account f").stdout.contains("\nGiven up, and cooled after")
  })
}

test "a soak in the final cooling still counts with its target below its own temperature" {
  var firing = glaze_at_stage(5)
  expect after_outage(edit firing, 996, 3m) == :keep_cooling
  firing.follow(996, 30s)
  expect firing.course.soaked == 30s and firing.course.target == 996
}

test "an outage in the final cooling drops a soak that only reheating could finish" {
  var firing = glaze_at_stage(5)
  follow_until(edit firing, now => now.course.soaked == 10m)
  expect after_outage(edit firing, 990, 5m) == :keep_cooling
  expect firing.events.last()?.what == :stage_ended(5, 10m)
  expect first_steps(firing, 1) == "stage 7: cool from 989.2 to 80 °C at 100/h"  // one step on
}

test "a soak in the final cooling that's cut short ends with 3" {
  in_workshop(() => {
    fire_and_cut_power("{short_schedule()}\nsoak 30m", after: 45m)
    wait(30m)
    result = resume_to_end()
    expect result.exit_code == 3 and result.stdout.contains("Stage 4 was cut short")
  })
}

test "a soak in the final cooling is cut short only once the time away is past the limit" {
  var firing = glaze_at_stage(1)
  expect after_outage(edit firing, 540, 2h) == :carry_on
  follow_until(edit firing, now => now.course.stage == 5 and now.course.soaked == 10m)
  is_known = each(true, false)
  firing.resume(1000, Elapsed { time: 1h, is_known })
  expect firing.course.stage == 5 and firing.course.soaked == 10m

  firing.resume(1000, Elapsed { time: 1ms, is_known })
  expect firing.events.last()?.what == :stage_ended(5, 10m)
  expect first_steps(firing, 1) == "stage 7: cool from 1000 to 80 °C at 100/h"
}

test "time away cuts short only the soak that the outage came in" {
  stages = "ramp to 100 at 99/h\nramp to 90 at 99/h\nsoak 5m\nsoak 7m\nramp to 80 at 99/h"
  var firing = fired_until(plan_with(stages), now => now.course.stage == 1)
  expect after_outage(edit firing, 90, 4h) == :keep_cooling
  expect first_steps(firing, 1) == "stage 3: soak at 90 °C for 5m"
  expect after_outage(edit firing, 90, 1s) == :cut_soak_short

  follow_until(edit firing, now => now.is_over())
  expect firing.events.any(event => event.what == :stage_ended(3, 7m))
  expect firing.ending() == :soak_cut_short
}

test "cutting short a soak that's the last stage ends the firing" {
  plan = plan_with("ramp to 100 at 99/h\nramp to 90 at 99/h\nsoak 5m")
  var firing = fired_until(plan, now => now.course.stage == 2)
  expect after_outage(edit firing, 90, 4h) == :cut_soak_short
  expect account.whole(firing).contains("but a soak in the final cooling was cut short.")
}

test "restarts can't hold a soak in the final cooling past the time for giving up" {
  in_workshop(() => {
    fire_and_cut_power(cooling_soak_schedule, after: 15m + 5s)

    // Each outage is 70 s, so the 13th takes the total past 15m.
    wait(65s)
    resume_and_kill(times: 12, alive_for: 5s, dead_for: 65s)
    expect not account_file().contains("cut short")

    resume_and_kill(times: 1, alive_for: 5s, dead_for: 0s)
    expect account_file().contains("Stage 3 was cut short: soaked 0s of 10m at 59 °C.")
    result = resume_to_end()
    expect result.exit_code == 3 and result.stdout.contains("final cooling was cut short.")
  })
}
