// How fast the kiln climbs back after an outage, and how long a gentle reheat lasts.
import ../firing { Firing }
import ../plan_file
import ../samples { plan_with, plan_with_dip }
import ../units { Celsius, Span }
import ./on_target {
  after_outage, drying_at, fired_until, first_steps, follow_until, glaze_after_8m_of_soak,
  glaze_at_stage, latest_loss,
}

test "a slight loss is made up at the schedule's own rate" {
  var firing = glaze_after_8m_of_soak()
  expect after_outage(edit firing, 1210, 4m) == :carry_on
  expect first_steps(firing, 2) == """
    stage 4: heat from 1210 to 1220 °C at 100/h
    stage 4: soak at 1220 °C for 12m
    """
}

test "a reheat is gentle up to where the kiln was, and slower still where a limit says so" {
  var firing = glaze_at_stage(2)
  follow_until(edit firing, now => now.temperature >= 700)
  expect after_outage(edit firing, 500, 90m) == :reheat
  expect first_steps(firing, 4) == """
    stage 3: heat from 500 to 540 °C at 80/h
    stage 3: heat from 540 to 600 °C at 60/h
    stage 3: heat from 600 to 700.8 °C at 80/h
    stage 3: heat from 700.8 to 1220 °C at 100/h
    """
}

test "a reheat is no faster than a slow stage's own rate" {
  var firing = Firing.start(plan_with("ramp to 100 at 10/h\nramp to 50 at 50/h"), 90)
  expect after_outage(edit firing, 60, 2h) == :reheat
  expect first_steps(firing, 1) == "stage 1: heat from 60 to 100 °C at 10/h"
}

test "a reheat ends with its stage, and doesn't slow a later rise" {
  var firing = Firing.start(plan_with_dip(), 480)
  expect after_outage(edit firing, 400, 1h) == :reheat
  follow_until(edit firing, now => now.course.stage == 2)
  expect first_steps(firing, 1) == "stage 3: heat from 300.8 to 450 °C at 99/h"
}

// Returns a firing that has soaked for 15m at 300 °C. Its reheats are at 20/h, and its ramps 300/h.
fn soaking_at_300(length: Str) -> Firing {
  plan = plan_file.parse("""
    ramp to 300 at 300/h
    soak {length}
    ramp to 400 at 300/h
    ramp to 380 at 100/h
    heat at most 300/h
    tolerance 15 degrees
    continue within 10 degrees and 10m
    reheat at 20/h
    give up past 300 degrees or 3h
    """)
  fired_until(plan, now => now.course.soaked == 15m)
}

test "a reheat late in a soak wins all its heat back, and the rest of the soak comes after it" {
  (length, left) = each(("20m", 5m), ("15m1s", 30s))
  var firing = soaking_at_300(length)
  expect after_outage(edit firing, 287.5, 13m) == :reheat
  resumed_at = firing.age
  follow_until(edit firing, now => now.course.target >= 300)
  expect firing.age - resumed_at == 38m and firing.course.soaked == 15m

  follow_until(edit firing, now => now.course.stage == 2)
  expect firing.age - resumed_at == 38m + left and firing.temperature == 300
}

test "the target rises gently in a reheat, even after a further outage that's slight" {
  var firing = glaze_after_8m_of_soak()
  expect after_outage(edit firing, 1200, 15m) == :reheat
  firing.follow(1200, 27s)
  expect firing.course.target == 1200.6
  expect after_outage(edit firing, 1210, 3m) == :carry_on
  firing.follow(1210, 27s)
  expect firing.course.target == 1210.6
}

test "a slight outage keeps a reheat gentle, unless that had won its heat back" {
  cases: List<(Celsius, Span, Int)> = [(299.9, 15m, 20), (300, 15m, 300), (300, 45m, 300)]
  (reached, soaked, rate) = cases[each(0..cases.size)]
  var firing = soaking_at_300("6h")
  expect after_outage(edit firing, 280, 20m) == :reheat
  follow_until(edit firing, now => now.temperature >= reached and now.course.soaked >= soaked)
  for left in [292, 291] {
    expect after_outage(edit firing, Celsius(left), 10m) == :carry_on
    expect first_steps(firing, 1) == "stage 2: heat from {left} to 300 °C at {rate}/h"
  }
}

test "a forgiven outage keeps a reheat gentle, unless that had won its heat back" {
  (reached, rate) = each((Celsius(70), 80), (89, 80), (90, 120))
  var firing = drying_at(90, "forgive outages below 200 for 1h")
  expect after_outage(edit firing, 60, 2h) == :reheat
  follow_until(edit firing, now => now.temperature >= reached)
  for left in [55, 50] {
    expect after_outage(edit firing, Celsius(left), 30m) == :forgive
    expect first_steps(firing, 1) == "stage 2: heat from {left} to 90 °C at {rate}/h"
  }
}

test "a reheat that's under way stays gentle as far as it would have, even if another begins" {
  var firing = drying_at(500, "forgive outages below 600 for 30m")
  expect after_outage(edit firing, 400, 1h) == :reheat
  expect after_outage(edit firing, 350, 30m) == :forgive
  expect after_outage(edit firing, 320, 20m) == :reheat and latest_loss(firing) == 30
  expect first_steps(firing, 1) == "stage 2: heat from 320 to 500 °C at 80/h"
}
