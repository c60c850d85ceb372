// Which outages are forgiven, and how a firing goes on after one.
import sim
import server/scenarios { main_host, start_command, wait }
import ../firing { Firing }
import ../outage { Decision }
import ../samples { forgive_line, plan_with, with_plain_limits }
import ../stamp { Elapsed }
import ../units { Celsius }
import ./on_target { after_outage, drying_at, fired_until, first_steps, follow_until, latest_loss }
import ./workshop {
  account_file, fire_and_cut_power, in_workshop, resume_and_kill, resume_to_end, short_schedule,
  start_firing,
}

with scenarios

test "an outage is forgiven only if it's known, begins below the temperature and fits the time" {
  cases: List<(Celsius, Elapsed, Decision)> = [
    (199.999, Elapsed { time: 12h }, :forgive),
    (199.999, Elapsed { time: 0s }, :forgive),
    (200, Elapsed { time: 4h }, :give_up(:too_long)),
    (200, Elapsed { time: 1h }, :reheat),
    (190, Elapsed { time: 12h + 1us }, :give_up(:too_long)),
    (190, Elapsed { time: 1m, is_known: false }, :give_up(:time_unknown)),
  ]
  (last_reading, away, expected) = cases[each(0..cases.size)]
  var firing = drying_at(190)
  firing.follow(last_reading, 30s)
  firing.resume(50, away)
  expect firing.events[2].what is :resumed(resumption) and resumption.decision == expected
  expect (firing.time_forgiven, firing.time_away)
    == if expected is :forgive { (away.time, 0s) } else { (0s, away.time) }
}

test "forgiven outages add up, and one that doesn't fit counts whole and uses none of the time" {
  var firing = drying_at(90)
  expect after_outage(edit firing, 30, 11h) == :forgive
  expect after_outage(edit firing, 25, 2h) == :reheat
  expect after_outage(edit firing, 24, 1h) == :forgive
  expect after_outage(edit firing, 23, 1h) == :reheat
  expect firing.time_forgiven == 12h and firing.time_away == 3h
  expect after_outage(edit firing, 23, 1s) == :give_up(:too_long)
}

test "forgiven time doesn't count toward giving up when the kiln is hot" {
  var firing = drying_at(90)
  expect after_outage(edit firing, 46, 4h) == :forgive
  follow_until(edit firing, now => now.temperature >= 500)
  expect after_outage(edit firing, 400, 3h) == :reheat
  expect after_outage(edit firing, 400, 1s) == :give_up(:too_long)
}

test "after a forgiven outage the kiln climbs at the stage's rate, and gets the soak that's owed" {
  var firing = drying_at(90)
  expect after_outage(edit firing, 46, 4h) == :forgive
  expect firing.time_away == 0s and firing.time_forgiven == 4h
  expect first_steps(firing, 2) == """
    stage 2: heat from 46 to 90 °C at 120/h
    stage 2: soak at 90 °C for 5h
    """

  firing.follow(46, 30s)
  expect firing.course.target == 47 and firing.course.soaked == 3h
  follow_until(edit firing, now => now.is_over())
  expect firing.ending() == :fired
}

test "the climb after a forgiven outage keeps to the heating limits, even in a fast dip" {
  stages = "ramp to 190 at 99/h\nramp to 150 at 999/h\nramp to 300 at 99/h\nramp to 80 at 99/h"
  var firing = fired_until(plan_with("{stages}\n{forgive_line}"), now => now.course.stage == 1)
  expect after_outage(edit firing, 80, 4h) == :forgive
  expect first_steps(firing, 1) == "stage 2: heat from 80 to 150 °C at 150/h"
}

test "any loss of heat is forgiven, and doesn't count at the next outage that isn't" {
  var firing = drying_at(500, "forgive outages below 600 for 12h")
  expect after_outage(edit firing, 44, 12h) == :forgive
  expect after_outage(edit firing, 44, 1s) == :carry_on
}

// Returns a firing that has climbed to 188.3 °C, since a forgiven outage in its soak at 550 °C.
fn climbing_back() -> Firing {
  stages = "ramp to 550 at 60/h\nsoak 1h\nramp to 500 at 100/h"
  plan = plan_with("{stages}\nforgive outages below 600 for 5h")
  var firing = fired_until(plan, now => now.course.soaked == 10m)
  expect after_outage(edit firing, 178.3, 4h + 52m) == :forgive
  follow_until(edit firing, now => now.temperature == 188.3)
  firing
}

test "after a forgiven outage, heat lost is measured from the hottest reading since" {
  var firing = climbing_back()
  expect after_outage(edit firing, 185.2, 10m) == :carry_on and latest_loss(firing) == 3.1
  expect after_outage(edit firing, 173, 10m) == :reheat and latest_loss(firing) == 15.3
  expect firing.course.reheat_to == 188.3
}

// Returns a firing that has just begun its final cooling, which has a soak at 90 °C.
fn cooling_from_100(time_to_forgive: Str) -> Firing {
  stages = "ramp to 100 at 120/h\nramp to 90 at 120/h\nsoak 1h\nramp to 40 at 120/h"
  plan = plan_with("{stages}\nforgive outages below 200 for {time_to_forgive}")
  fired_until(plan, now => now.is_cooling())
}

test "a forgiven outage in the final cooling is never climbed back from" {
  var firing = cooling_from_100("12h")
  follow_until(edit firing, now => now.course.soaked == 10m)
  expect after_outage(edit firing, 92, 1s) == :forgive and firing.course.target == 90
  expect after_outage(edit firing, 70, 1h) == :forgive
  expect firing.events.last()?.what == :stage_ended(2, 10m)
  expect first_steps(firing, 1) == "stage 4: cool from 69 to 40 °C at 120/h"  // one step on
}

test "forgiven time doesn't cut a soak in the final cooling short, and can't hold it for ever" {
  var firing = cooling_from_100("4h")
  follow_until(edit firing, now => now.course.soaked == 10m)
  expect after_outage(edit firing, 90, 4h) == :forgive
  expect after_outage(edit firing, 90, 3h) == :keep_cooling and firing.course.soaked == 10m
  expect after_outage(edit firing, 90, 1s) == :cut_soak_short
}

test "a forgiven outage cuts no soak short, even with the time away already past the limit" {
  var firing = cooling_from_100("1h")
  expect after_outage(edit firing, 95, 4h) == :keep_cooling
  follow_until(edit firing, now => now.course.soaked == 10m)
  expect after_outage(edit firing, 90, 1h) == :forgive and firing.course.soaked == 10m
  expect after_outage(edit firing, 90, 1s) == :cut_soak_short
}

test "a forgiven outage doesn't undo giving up" {
  var firing = drying_at(190, "forgive outages below 200 for 1h")
  expect after_outage(edit firing, 150, 4h) == :give_up(:too_long)
  expect after_outage(edit firing, 120, 1h) == :forgive
  expect first_steps(firing, 1).starts_with("stage 4: cool from 119.2 ")
  follow_until(edit firing, now => now.is_over())
  expect firing.ending() == :given_up
}

test "a night's drying goes on after a long power cut, though one when it's hotter is reheated" {
  sim.set_max_delay(0ms)  // The time away is compared to the second.
  in_workshop(() => {
    stages = "ramp to 90 at 150/h\nsoak 30m\nramp to 240 at 150/h\nramp to 230 at 150/h"
    fire_and_cut_power("{with_plain_limits(stages)}\n{forgive_line}", after: 40m + 15s)
    wait(4h - 14.5s)  // The runner took a few ms to start, and times are rounded down.
    runner = start_command("resume f")
    wait(90m + 15s, jumps: 1000)
    runner.signal(:kill)
    expect runner.stdout().contains("Continuing: an outage below 200 °C is forgiven.")
    expect runner.stdout().contains("stage 2: heat from 46 to 90 °C at 150/h")
    expect runner.stdout().contains("Stage 2 ended: soaked 30m")

    wait(20m - 15s)
    result = resume_to_end()
    expect result.exit_code == 0 and result.stdout.contains("Reheating gently")
    expect result.stdout.ends_with("\n2 outages, with 4h20m away, of which 4h is forgiven.\n")
  })
}

test "restarts get no more time forgiven than the line allows, and earn no soak time" {
  sim.set_max_delay(0ms)  // The time away is compared to the second.
  in_workshop(() => {
    schedule = "{short_schedule(give_up_after: "5m")}\nforgive outages below 200 for 10m30s"
    fire_and_cut_power(schedule, after: 14m + 45s)

    // Each outage is a minute, so ten are forgiven, and the sixth after those gives up.
    wait(45.5s)
    resume_and_kill(times: 15, alive_for: 5s, dead_for: 55s)
    expect not account_file().contains("Giving up")

    resume_and_kill(times: 1, alive_for: 5s, dead_for: 55s)
    expect account_file().count("in stage 2 with 4m of 10m soaked.") == 16
    expect account_file().contains("Giving up: the time away comes to 6m, and the limit is 5m.")
    expect account_file().ends_with("\n16 outages, with 16m away, of which 10m is forgiven.\n")
  })
}

test "a runner that's frozen has its outage forgiven too" {
  in_workshop(() => {
    runner = start_firing("{short_schedule()}\n{forgive_line}")
    wait(15m)
    main_host().pause(4h)
    expect runner.wait_for_exit(5h) == 0
    expect account_file().contains("Continuing: an outage below 200 °C is forgiven.")
  })
}
