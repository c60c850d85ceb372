import ./account
import ./kiln
import ./plan_file
import ./samples { limit_lines, plan_with }
import ./tests/on_target {
  after_outage, drying_at, fired_until, first_steps, follow_until, glaze_after_8m_of_soak,
  glaze_at_stage, latest_loss,
}
import ./units { Degrees }

test "with a kiln that keeps up, each stage takes as long as the schedule says" {
  firing = glaze_at_stage(7)
  expect firing.is_over() and firing.temperature == 80

  // A ramp ends at the reading after its last move, and each move is rounded down.
  due = [0s, 208m, 268m, 640m, 660m, 748m, 778m, 1330m]
  expect firing.events.size == due.size
  for at, event in firing.events { expect due[at] <= event.at <= due[at] + 2m }
  expect firing.events[4].what == :stage_ended(3, 20m)
  expect firing.events[6].what == :stage_ended(5, 30m)
}

test "soak time counts only between two readings that are both within the tolerance" {
  // At this rate, none of these readings takes the target off the soak's temperature.
  stages = "ramp to 1220 at 999/h\nsoak 20m\nramp to 80 at 100/h"
  limits = limit_lines(heat_at_most: "999/h", slow_band: "999/h")
  var firing = fired_until(plan_file.parse("{stages}\n{limits}"), now => now.course.stage == 1)
  readings: List<(Celsius, Duration)> = [
    (1215, 30s),
    (1214.999, 30s),
    (1220, 30s),
    (1225, 1m),
    (1225.001, 1m),
    (1220, 1m),
    (1220, 90s),
  ]
  for (temperature, soaked) in readings {
    firing.follow(temperature, 30s)
    expect firing.course.soaked == soaked
  }
}

test "soak time doesn't count until the target is back, whatever took it away" {
  cases: List<(Span?, Celsius, Int)> = [
    (none, 87, 2),  // The kiln fell behind, with no outage.
    (1m, 87, 3),    // forgiven
    (5m, 87, 3),    // slight
    (15m, 87, 5),   // reheated
    (5m, 89.999, 1),
    (5m, 93, 3),
    (5m, 90, 0),
  ]
  (away, temperature, readings_to_get_back) = cases[each(0..cases.size)]
  var firing = drying_at(90, "forgive outages below 200 for 1m")
  if away is some(time) {
    firing.resume(temperature, Elapsed { time })
  } else {
    firing.follow(temperature, 30s)
  }

  soaked = firing.course.soaked
  for _ in 0..readings_to_get_back { firing.follow(firing.course.target, 30s) }
  expect firing.course.soaked == soaked and firing.course.target == 90
  firing.follow(90, 30s)
  expect firing.course.soaked == soaked + 30s
}

test "a soak in the final cooling still counts with its target below its own temperature" {
  var firing = glaze_at_stage(5)
  expect after_outage(edit firing, 996, 3m) == :keep_cooling
  firing.follow(996, 30s)
  expect firing.course.soaked == 30s and firing.course.target == 996
}

test "a reading earns the time since the last one, up to 30 s, and a late one isn't time away" {
  (elapsed, earned) = each((29s, 29s), (30s, 30s), (31s, 30s), (2m, 30s))
  var firing = glaze_at_stage(3)
  firing.follow(1220, elapsed)
  expect firing.course.soaked == earned and firing.time_away == 0s
}

test "a kiln that falls behind is brought back at the allowed rate" {
  var firing = glaze_at_stage(3)
  firing.follow(550, 30s)
  expect firing.course.target == 550.5
}

test "after a late reading, the kiln doesn't race to make up the time" {
  (stage, most_in_30s) = each((1, Celsius(0.5)), (4, 1.25))  // These are 60/h up, and 150/h down.
  var firing = glaze_at_stage(stage)
  firing.follow(firing.course.target, 2m)
  next = kiln.temperature_after(firing.temperature, firing.course.target, 30s)
  expect (next - firing.temperature).abs() == most_in_30s
}

test "a falling ramp waits for a kiln that can't cool so fast" {
  var firing = glaze_at_stage(6)
  for _ in 0..100 { firing.follow(1000, 36s) }
  expect 994 <= firing.course.target < 995
}

test "in the final cooling the target follows the kiln down, and never goes back up" {
  var firing = glaze_at_stage(4)
  firing.follow(1100, 0s)
  firing.follow(1200, 30s)
  expect firing.course.target == 1100
}

test "an outage earns no soak time, even if the kiln stayed at temperature" {
  var firing = glaze_after_8m_of_soak()
  expect after_outage(edit firing, 1220, 1m) == :carry_on
  expect first_steps(firing, 1) == "stage 4: soak at 1220 °C for 12m"
}

test "a slight loss is made up at the schedule's own rate" {
  var firing = glaze_after_8m_of_soak()
  expect after_outage(edit firing, 1210, 4m) == :carry_on
  expect first_steps(firing, 2) == """
    stage 4: heat from 1210 to 1220 °C at 100/h
    stage 4: soak at 1220 °C for 12m
    """
}

test "a reheat is gentle up to where the kiln was, and slower still where a limit says so" {
  var firing = glaze_at_stage(2)
  follow_until(edit firing, now => now.temperature >= 700)
  expect after_outage(edit firing, 500, 90m) == :reheat
  expect first_steps(firing, 4) == """
    stage 3: heat from 500 to 540 °C at 80/h
    stage 3: heat from 540 to 600 °C at 60/h
    stage 3: heat from 600 to 700.8 °C at 80/h
    stage 3: heat from 700.8 to 1220 °C at 100/h
    """
}

test "a reheat is no faster than a slow stage's own rate" {
  var firing = Firing.start(plan_with("ramp to 100 at 10/h\nramp to 50 at 50/h"), 90)
  expect after_outage(edit firing, 60, 2h) == :reheat
  expect first_steps(firing, 1) == "stage 1: heat from 60 to 100 °C at 10/h"
}

test "outages in a row are measured from the hottest reading" {
  var firing = glaze_after_8m_of_soak()
  expect after_outage(edit firing, 1210, 4m) == :carry_on
  expect after_outage(edit firing, 1200, 4m) == :reheat
  expect after_outage(edit firing, 950, 1h) == :reheat
  expect after_outage(edit firing, 900, 15m) == :give_up(:too_cold)
}

test "giving up goes by the time away in all, across readings and stages" {
  var firing = glaze_at_stage(1)
  expect after_outage(edit firing, 540, 90m) == :carry_on
  follow_until(edit firing, now => now.course.stage == 3)
  expect after_outage(edit firing, 1220, 90m) == :carry_on
  expect after_outage(edit firing, 1220, 1s) == :give_up(:too_long)
}

const dip = "ramp to 500 at 99/h\nramp to 300 at 99/h\nramp to 450 at 99/h\nramp to 80 at 99/h"

test "on the rise after a dip, heat lost isn't measured from the earlier peak" {
  var firing = fired_until(plan_with(dip), now => now.course.stage == 2)
  expect after_outage(edit firing, 285, 5m) == :carry_on
  expect after_outage(edit firing, 250, 1h) == :reheat
  expect first_steps(firing, 2) == """
    stage 3: heat from 250 to 300 °C at 80/h
    stage 3: heat from 300 to 450 °C at 99/h
    """
}

test "a dip waits for a kiln that can't cool so fast, and isn't over until the kiln is down" {
  var firing = Firing.start(plan_with(dip), 500)
  follow_until(edit firing, now => now.course.stage == 1)
  for _ in 0..100 { firing.follow(500, 30s) }
  expect 494 <= firing.course.target < 495

  follow_until(edit firing, now => now.course.target == 300)
  firing.follow(305.001, 30s)
  expect firing.course.stage == 1
  firing.follow(305, 30s)
  expect firing.course.stage == 2
}

test "a reheat ends with its stage, and doesn't slow a later rise" {
  var firing = Firing.start(plan_with(dip), 480)
  expect after_outage(edit firing, 400, 1h) == :reheat
  follow_until(edit firing, now => now.course.stage == 2)
  expect first_steps(firing, 1) == "stage 3: heat from 300.8 to 450 °C at 99/h"
}

test "the target rises gently in a reheat, even after a further outage that's slight" {
  var firing = glaze_after_8m_of_soak()
  expect after_outage(edit firing, 1200, 15m) == :reheat
  firing.follow(1200, 27s)
  expect firing.course.target == 1200.6
  expect after_outage(edit firing, 1210, 3m) == :carry_on
  firing.follow(1210, 27s)
  expect firing.course.target == 1210.6
}

test "in a dip between two peaks, only the heat below the dip counts as lost" {
  var firing = fired_until(plan_with(dip), now => now.course.stage == 1)
  expect after_outage(edit firing, 350, 90m) == :carry_on
  expect first_steps(firing, 1) == "stage 2: cool from 350 to 300 °C at 99/h"
  expect after_outage(edit firing, 250, 80m) == :reheat
  expect first_steps(firing, 1) == "stage 2: heat from 250 to 300 °C at 80/h"
}

test "giving up takes the final cooling's ramps, without its soaks" {
  var firing = glaze_after_8m_of_soak()
  expect after_outage(edit firing, 1100, 4h) == :give_up(:too_long)
  expect first_steps(firing, 2) == """
    stage 5: cool from 1100 to 1000 °C at 150/h
    stage 7: cool from 1000 to 80 °C at 100/h
    """
}

test "an outage in the final cooling drops a soak that only reheating could finish" {
  var firing = glaze_at_stage(5)
  follow_until(edit firing, now => now.course.soaked == 10m)
  expect after_outage(edit firing, 990, 5m) == :keep_cooling
  expect firing.events.last()?.what == :stage_ended(5, 10m)
  expect first_steps(firing, 1) == "stage 7: cool from 989.2 to 80 °C at 100/h"  // one step on
}

test "a kiln that has gone cold ends the firing at once" {
  var firing = glaze_at_stage(each(0..7))
  _ = after_outage(edit firing, 20, 9999h)
  expect firing.is_over()
}

test "a soak in the final cooling is cut short only once the time away is past the limit" {
  var firing = glaze_at_stage(1)
  expect after_outage(edit firing, 540, 2h) == :carry_on
  follow_until(edit firing, now => now.course.stage == 5 and now.course.soaked == 10m)
  is_known = each(true, false)
  firing.resume(1000, Elapsed { time: 1h, is_known })
  expect firing.course.stage == 5 and firing.course.soaked == 10m

  firing.resume(1000, Elapsed { time: 1ms, is_known })
  expect firing.events.last()?.what == :stage_ended(5, 10m)
  expect first_steps(firing, 1) == "stage 7: cool from 1000 to 80 °C at 100/h"
}

test "time away cuts short only the soak that the outage came in" {
  stages = "ramp to 100 at 99/h\nramp to 90 at 99/h\nsoak 5m\nsoak 7m\nramp to 80 at 99/h"
  var firing = fired_until(plan_with(stages), now => now.course.stage == 1)
  expect after_outage(edit firing, 90, 4h) == :keep_cooling
  expect first_steps(firing, 1) == "stage 3: soak at 90 °C for 5m"
  expect after_outage(edit firing, 90, 1s) == :cut_soak_short

  follow_until(edit firing, now => now.is_over())
  expect firing.events.any(event => event.what == :stage_ended(3, 7m))
  expect firing.ending() == :soak_cut_short
}

test "cutting short a soak that's the last stage ends the firing" {
  plan = plan_with("ramp to 100 at 99/h\nramp to 90 at 99/h\nsoak 5m")
  var firing = fired_until(plan, now => now.course.stage == 2)
  expect after_outage(edit firing, 90, 4h) == :cut_soak_short
  expect account.whole(firing).contains("but a soak in the final cooling was cut short.")
}

test "a forgiven outage keeps a reheat gentle, unless that had won its heat back" {
  (reached, rate) = each((Celsius(70), 80), (89, 80), (90, 120))
  var firing = drying_at(90, "forgive outages below 200 for 1h")
  expect after_outage(edit firing, 60, 2h) == :reheat
  follow_until(edit firing, now => now.temperature >= reached)
  for left in [55, 50] {
    expect after_outage(edit firing, Celsius(left), 30m) == :forgive
    expect first_steps(firing, 1) == "stage 2: heat from {left} to 90 °C at {rate}/h"
  }
}

// Returns a firing that has soaked for 15m at 300 °C. Its reheats are at 20/h, and its ramps 300/h.
fn soaking_at_300(length: Str) -> Firing {
  plan = plan_file.parse("""
    ramp to 300 at 300/h
    soak {length}
    ramp to 400 at 300/h
    ramp to 380 at 100/h
    heat at most 300/h
    tolerance 15 degrees
    continue within 10 degrees and 10m
    reheat at 20/h
    give up past 300 degrees or 3h
    """)
  fired_until(plan, now => now.course.soaked == 15m)
}

test "a reheat late in a soak wins all its heat back, and the rest of the soak comes after it" {
  (length, left) = each(("20m", 5m), ("15m1s", 30s))
  var firing = soaking_at_300(length)
  expect after_outage(edit firing, 287.5, 13m) == :reheat
  resumed_at = firing.age
  follow_until(edit firing, now => now.course.target >= 300)
  expect firing.age - resumed_at == 38m and firing.course.soaked == 15m

  follow_until(edit firing, now => now.course.stage == 2)
  expect firing.age - resumed_at == 38m + left and firing.temperature == 300
}

test "a slight outage keeps a reheat gentle, unless that had won its heat back" {
  cases: List<(Celsius, Span, Int)> = [(299.9, 15m, 20), (300, 15m, 300), (300, 45m, 300)]
  (reached, soaked, rate) = cases[each(0..cases.size)]
  var firing = soaking_at_300("6h")
  expect after_outage(edit firing, 280, 20m) == :reheat
  follow_until(edit firing, now => now.temperature >= reached and now.course.soaked >= soaked)
  for left in [292, 291] {
    expect after_outage(edit firing, Celsius(left), 10m) == :carry_on
    expect first_steps(firing, 1) == "stage 2: heat from {left} to 300 °C at {rate}/h"
  }
}

test "a reheat that's under way stays gentle as far as it would have, even if another begins" {
  var firing = drying_at(500, "forgive outages below 600 for 30m")
  expect after_outage(edit firing, 400, 1h) == :reheat
  expect after_outage(edit firing, 350, 30m) == :forgive
  expect after_outage(edit firing, 320, 20m) == :reheat and latest_loss(firing) == 30
  expect first_steps(firing, 1) == "stage 2: heat from 320 to 500 °C at 80/h"
}

test "each quick restart takes the final cooling down by 0.001 degrees, or by its rate if more" {
  cases: List<(Span, Degrees)> = [(0s, 0.001), (100ms, 0.001), (719ms, 0.001), (720ms, 0.002)]
  (away, step) = cases[each(0..cases.size)]
  var firing = Firing.start(plan_with("ramp to 1000 at 60/h\nramp to 900 at 10/h"), 1000)
  follow_until(edit firing, now => now.course.target < 995)
  from = firing.course.target
  for _ in 0..300 {
    expect after_outage(edit firing, firing.course.target, away) == :keep_cooling
  }

  expect firing.course.target == from - step * 300
}
