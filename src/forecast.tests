import ./account
import ./course { Course }
import ./samples { cone_glaze, plan_with }
import ./units { Celsius, Rate }

fn last_line(course: Course, plan: Plan, counted: Span = 0s) -> Text {
  account.schedule_with_forecast(course, plan, counted).last() else panic("there's a total")
}

test "the cone may be due on a ramp or in any soak, or never" {
  glaze = "ramp to 540 at 150/h\nramp to 600 at 60/h\nramp to 1220 at 100/h\nsoak 20m"
  (heating, aim, expected) = each(
    (glaze, "6 and accept 90%", "cone 6 is due in stage 4, after about 10h53m"),
    (glaze, "06 and accept 100%", "cone 06 is due in stage 3, after about 8h35m"),
    (glaze, "7 and accept 50%", "cone 7 only gets to 65%"),
  )
  plan = plan_with("{heating}\nramp to 80 at 100/h\nfire to cone {aim}")
  expect last_line(Course { target: 20 }, plan) == expected
}

test "a forecast adds to the work that's counted, and its time runs from the first step" {
  plan = plan_with("""
    ramp to 1222 at 60/h
    soak 20m
    ramp to 80 at 100/h
    fire to cone 6 and accept 90%
    """)
  (counted, expected) = each(
    (16m, "cone 6 is due in stage 2, after about 10m"),
    (16m - 1ms, "cone 6 is due in stage 2, after about 11m"),
    (11m, "cone 6 is due in stage 2, after about 15m"),
    (11m - 1ms, "cone 6 only gets to 99%"),
  )
  expect last_line(Course { stage: 1, soaked: 5m, target: 1222 }, plan, counted) == expected
}

test "a schedule that starts in the final cooling has no forecast" {
  expect last_line(Course { stage: 6, target: 180 }, cone_glaze(), 30m) == "about 1h in all"
}

test "a soak may be as long as time itself, at either end of the kiln's range" {
  cooling = "ramp to 30 at 99/h\nfire to cone 06 and accept 50%"
  hot = plan_with("ramp to 1320 at 60/h\nsoak 300000000h\n{cooling}")
  expect last_line(Course { stage: 1, target: 1320 }, hot).starts_with("cone 06 is due in stage 2")
  cool = plan_with("ramp to 31 at 60/h\nsoak 300000000h\nramp to 1000 at 60/h\n{cooling}")
  expect last_line(Course { target: 20 }, cool).starts_with("cone 06 is due in stage 3")
}

// A slow model, which returns the share that the steps earn in this time. The whole takes 26
// minutes at the cone's temperature, and the pace doubles every 18 degrees.
fn share_within(time: Span, steps: [Step], cone: Cone) -> F64 {
  var share = 0.0, left = time.float_seconds()
  for step in steps {
    length = step.length().float_seconds()
    slice = min(left, length) / 2000.0
    if slice <= 0.0 { continue }
    for at in 0..2000 {
      temperature = F64(step.from) + F64(step.to - step.from) * (F64(at) + 0.5) * slice / length
      share += slice / (26.0 * 60.0) * (2.0).pow((temperature - F64(cone.temperature)) / 18.0)
    }

    left -= length
  }

  share
}

type Offset = Int where -120 <= it <= 35  // from the cone's temperature
data Leg { to: Offset, rate: Rate, soak_minutes: u8 }
type Legs = List<Leg> where it.size <= 4

test "a forecast agrees with adding up thin slices of its steps, rising or falling" (
  cone: Cone,
  start: Offset,
  legs: Legs,
  seconds_counted: u8,
) {
  var steps = List<Step>(), from: Celsius = cone.temperature + units.Degrees(start)
  for Leg { to: offset, rate, soak_minutes } in legs {
    to: Celsius = cone.temperature + units.Degrees(offset)
    if to != from { steps.push(Step { stage: 0, from, to, pace: :ramp(rate) }) }
    steps.push(Step { stage: 1, from: to, to, pace: :soak(Int(soak_minutes) * 1m) })
    from = to
  }

  counted = F64(seconds_counted) / 1560.0
  match Forecast.of(steps, cone_glaze(), cone, Int(seconds_counted) * 1s) {
    :due(_, after) => expect (counted + share_within(after, steps, cone)).is_near(1.0, 0.0001)
    :falls_short(heat_work) => {
      share = counted + share_within(9999h, steps, cone)
      expect share < 1.0001 and share.is_near(heat_work.float_seconds() / 1560.0, 0.0001)
    }
  }
}
