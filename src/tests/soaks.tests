// Soak time is only earned between two readings at the soak's temperature.
import server/scenarios { run_command, wait }
import ../plan_file
import ../samples { limit_lines }
import ../stamp { Elapsed }
import ../units { Celsius, Span }
import ./on_target {
  after_outage, drying_at, fired_until, first_steps, glaze_after_8m_of_soak, glaze_at_stage,
}
import ./workshop {
  account_file, fire_and_cut_power, in_workshop, resume_and_kill, short_schedule, start_firing,
}

with scenarios

test "soak time counts only between two readings that are both within the tolerance" {
  // At this rate, none of these readings takes the target off the soak's temperature.
  stages = "ramp to 1220 at 999/h\nsoak 20m\nramp to 80 at 100/h"
  limits = limit_lines(heat_at_most: "999/h", slow_band: "999/h")
  var firing = fired_until(plan_file.parse("{stages}\n{limits}"), now => now.course.stage == 1)
  readings: List<(Celsius, Duration)> = [
    (1215, 30s),
    (1214.999, 30s),
    (1220, 30s),
    (1225, 1m),
    (1225.001, 1m),
    (1220, 1m),
    (1220, 90s),
  ]
  for (temperature, soaked) in readings {
    firing.follow(temperature, 30s)
    expect firing.course.soaked == soaked
  }
}

test "soak time doesn't count until the target is back, whatever took it away" {
  cases: List<(Span?, Celsius, Int)> = [
    (none, 87, 2),  // The kiln fell behind, with no outage.
    (1m, 87, 3),    // forgiven
    (5m, 87, 3),    // slight
    (15m, 87, 5),   // reheated
    (5m, 89.999, 1),
    (5m, 93, 3),
    (5m, 90, 0),
  ]
  (away, temperature, readings_to_get_back) = cases[each(0..cases.size)]
  var firing = drying_at(90, "forgive outages below 200 for 1m")
  if away is some(time) {
    firing.resume(temperature, Elapsed { time })
  } else {
    firing.follow(temperature, 30s)
  }

  soaked = firing.course.soaked
  for _ in 0..readings_to_get_back { firing.follow(firing.course.target, 30s) }
  expect firing.course.soaked == soaked and firing.course.target == 90
  firing.follow(90, 30s)
  expect firing.course.soaked == soaked + 30s
}

test "a reading earns the time since the last one, up to 30 s, and a late one isn't time away" {
  (elapsed, earned) = each((29s, 29s), (30s, 30s), (31s, 30s), (2m, 30s))
  var firing = glaze_at_stage(3)
  firing.follow(1220, elapsed)
  expect firing.course.soaked == earned and firing.time_away == 0s
}

test "missed readings earn no soak time, though they're no outage" {
  in_workshop(() => {
    stages = "ramp to 40 at 300/h\nsoak 20m\nramp to 35 at 300/h"
    runner = start_firing("{stages}\n{limit_lines(heat_at_most: "300/h")}")
    wait(4m + 35s)

    // It takes one reading between each freeze and the next.
    for _ in 0..13 {
      runner.signal(:stop)
      wait(94s)
      runner.signal(:cont)
      wait(5s)
    }

    expect run_command("account f").stdout.ends_with("in stage 2 with 6m30s of 20m soaked.\n")
    expect runner.wait_for_exit(1h) == 0 and not account_file().contains("OUTAGE")
  })
}

test "an outage earns no soak time, even if the kiln stayed at temperature" {
  var firing = glaze_after_8m_of_soak()
  expect after_outage(edit firing, 1220, 1m) == :carry_on
  expect first_steps(firing, 1) == "stage 4: soak at 1220 °C for 12m"
}

test "a restart earns no soak time, however quick it is" {
  in_workshop(() => {
    fire_and_cut_power(short_schedule(), after: 14m + 45s)
    resume_and_kill(times: 20, alive_for: 25s, dead_for: 20s)
    expect run_command("account f").stdout.contains("in stage 2 with 4m of 10m soaked.\n20 outages")
  })
}
