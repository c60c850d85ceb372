import ./samples { cone_glaze, cone_line, forgive_line, plan_with }
import ./stamp { Elapsed }
import ./tests/on_target { fired_for, follow_for, follow_until }

const stages = """
  ramp to 140 at 120/h
  soak 20m
  ramp to 110 at 60/h
  soak 10m
  ramp to 50 at 120/h
  """

fn low_plan() -> Plan { plan_with(stages) }
fn forgiving_plan() -> Plan { plan_with("{stages}\n{forgive_line}") }

test "the account of a firing with a reheat" {
  var firing = fired_for(low_plan(), 68m + 30s)
  firing.resume(100, Elapsed { time: 45m })
  follow_for(edit firing, 24h)
  expect whole(firing) == """
      0:00      20 °C  Started. The schedule:
                         stage 1: heat from 20 to 140 °C at 120/h
                         stage 2: soak at 140 °C for 20m
                         stage 3: cool from 140 to 110 °C at 60/h
                         stage 4: soak at 110 °C for 10m
                         stage 5: cool from 110 to 50 °C at 120/h
                         about 2h30m in all
      1:00     140 °C  Stage 1 ended: the ramp to 140 °C.
      1:53     100 °C  OUTAGE: no readings for 45m.
                       It was at 140 °C, in stage 2 with 8m of 20m soaked.
                       Reheating gently: it lost 40 degrees.
                         stage 2: heat from 100 to 140 °C at 80/h
                         stage 2: soak at 140 °C for 12m
                         stage 3: cool from 140 to 110 °C at 60/h
                         stage 4: soak at 110 °C for 10m
                         stage 5: cool from 110 to 50 °C at 120/h
                         about 1h52m in all
      2:36     140 °C  Stage 2 ended: soaked 20m of 20m at 140 °C.
      3:06     110 °C  Stage 3 ended: the ramp to 110 °C.
      3:16     110 °C  Stage 4 ended: soaked 10m of 10m at 110 °C.
      3:46      50 °C  Stage 5 ended: the ramp to 50 °C.

    Fired, with every soak held in full, in 3h46m.
    1 outage, with 45m away.

    """
}

test "each decision is explained, and so is how the firing ended" {
  cases: List<(Span, Celsius, Elapsed, Str, Str)> = [
    (70m, 140, Elapsed { time: 1m }, "Continuing: it lost no heat that it needs.", "\nFired, "),
    (70m, 137.5, Elapsed { time: 5m }, "Continuing: it lost 2.5 degrees, which is", "\nFired, "),
    (70m, 60, Elapsed { time: 4h }, "comes to 4h, and the limit is 3h.", "\nGiven up, "),
    (70m, 60, Elapsed { time: 4h }, "Stage 3 was overtaken: the kiln was", "\nGiven up, "),
    (70m, 139, Elapsed { time: 1m, is_known: false }, "for at least 1m.", "\nGiven up, "),
    (70m, 139, Elapsed { time: 1m, is_known: false }, "the clock has gone back", "\nGiven up, "),
    (115m, 90, Elapsed { time: 1h }, "Cooling on from here", "cooling was cut short."),
    (115m, 90, Elapsed { time: 1h }, "Stage 4 was cut short: soaked 4m30s of 10m", "\nFired in "),
  ]
  (before, temperature, away, explanation, ending) = cases[each(0..cases.size)]
  var firing = fired_for(low_plan(), before)
  firing.resume(temperature, away)
  follow_for(edit firing, 24h)
  expect entries(firing.events, firing.plan).contains(explanation)
  expect summary(firing).contains(ending)
}

test "a firing that's given up on the way up isn't said to have cooled from heat it never had" {
  var firing = fired_for(low_plan(), 30m)
  firing.resume(60, Elapsed { time: 4h })
  expect whole(firing).contains("Stage 3 was overtaken: the kiln was already below 110 °C.")
}

test "wherever an outage comes, what's said of each ramp's end is true" (
  minutes_fired: u8,
  degrees_lost: u8,
  minutes_away: u8,
) {
  var firing = fired_for(low_plan(), Int(minutes_fired) % 150 * 1m)
  left = max(firing.temperature - Celsius(degrees_lost), 20)
  firing.resume(left, Elapsed { time: Int(minutes_away) * 1m })
  follow_for(edit firing, 24h)

  var peak: Celsius = 20
  for event in firing.events {
    peak = max(peak, event.temperature)
    :stage_ended(stage, _) = event.what else continue
    goal = firing.plan.stages[stage].temperature
    words = entries([event], firing.plan)
    if words.contains("ended: the ramp") { expect (event.temperature - goal).abs() <= 5 }
    if words.contains("below") { expect event.temperature < goal }
    expect peak > goal or not words.contains("cooled")
  }
}

test "giving up for too long away names the total" {
  var firing = fired_for(low_plan(), 70m)
  for _ in 0..2 { firing.resume(130, Elapsed { time: 2h }) }
  expect whole(firing).contains("Giving up: the time away comes to 4h, and the limit is 3h.")
}

test "a soak that time away cuts short is explained, and left out of the revised schedule" {
  var firing = fired_for(low_plan(), 115m)
  firing.resume(109, Elapsed { time: 4h })
  expect entries(firing.events.last_items(2), firing.plan) == """
      5:55     109 °C  OUTAGE: no readings for 4h.
                       It was at 110 °C, in stage 4 with 4m30s of 10m soaked.
                       Cutting the soak short: the time away comes to 4h, and the limit is 3h.
                         stage 5: cool from 109 to 50 °C at 120/h
                         about 30m in all
      5:55     109 °C  Stage 4 was cut short: soaked 4m30s of 10m at 110 °C.

    """
}

test "an unfinished firing says where it stands" {
  expect summary(fired_for(low_plan(), 65m))
    == "\nUnfinished after 1h5m, at 140 °C in stage 2 with 4m30s of 20m soaked.\n"
}

test "with a cone, the summary's second line is the heat work" {
  expect summary(fired_for(cone_glaze(), 0s))
    == "\nUnfinished after 0s, at 20 °C in stage 1.\nHeat work: 0% of cone 6.\n"

  var firing = fired_for(cone_glaze(), 650m)
  firing.resume(1220, Elapsed { time: 1m })
  expect summary(firing) == """

    Unfinished after 10h51m, at 1220 °C in stage 4 with 9m of 20m soaked.
    Heat work: 87% of cone 6.
    1 outage, with 1m away.

    """
}

// Returns the first line of the entry that ends the heating, for a kiln that starts at 1222 °C.
fn cone_entry(heating: Str, before: fn(edit Firing)) -> Text {
  plan = plan_with("{heating}\nramp to 80 at 100/h\n{cone_line}")
  var firing = Firing.start(plan, 1222)
  before(edit firing)
  follow_until(edit firing, now => now.is_cooling())
  event_lines(firing.events[firing.events.size - 1], plan)[0]
}

test "the cone may come down on a ramp, in a reheat, or just as a stage would have ended" {
  expect cone_entry("ramp to 1300 at 60/h", _ => {}) == "Cone 6 is down, in stage 1."
  expect cone_entry("ramp to 1222 at 60/h\nsoak 25m30s", _ => {})
    == "Cone 6 is down, in stage 2 with 25m30s of 25m30s soaked."

  reheated = cone_entry("ramp to 1222 at 60/h\nsoak 1h", firing => {
    follow_for(edit firing, 20m)
    firing.resume(1170, Elapsed { time: 15m })
  })

  expect reheated == "Cone 6 is down, in stage 2 with 19m30s of 1h soaked."
}

test "the entry for the cone gives the revised schedule" {
  firing = fired_for(cone_glaze(), 11h)
  expect entries(firing.events.last_items(1), firing.plan) == """
     10:53    1220 °C  Cone 6 is down, in stage 4 with 12m30s of 20m soaked.
                         stage 5: cool from 1220 to 1000 °C at 150/h
                         stage 6: soak at 1000 °C for 30m
                         stage 7: cool from 1000 to 80 °C at 100/h
                         about 11h10m in all

    """
}

test "with a cone, an outage gives the heat work so far, and each schedule has its forecast" {
  var firing = fired_for(cone_glaze(), 650m)
  expect entries(firing.events[..1], firing.plan).ends_with("""
    about 22h10m in all
                         cone 6 is due in stage 4, after about 10h53m

    """)

  firing.resume(1132, Elapsed { time: 20m })
  follow_for(edit firing, 24h)  // The entry is as it was at the time.
  expect entries(firing.events[4..5], firing.plan) == """
     11:10    1132 °C  OUTAGE: no readings for 20m.
                       It was at 1220 °C, in stage 4 with 9m of 20m soaked.
                       Heat work: 87% of cone 6.
                       Reheating gently: it lost 88 degrees.
                         stage 4: heat from 1132 to 1220 °C at 80/h
                         stage 4: soak at 1220 °C for 11m
                         stage 5: cool from 1220 to 1000 °C at 150/h
                         stage 6: soak at 1000 °C for 30m
                         stage 7: cool from 1000 to 80 °C at 100/h
                         about 12h27m in all
                         cone 6 is due in stage 4, after about 36m

    """
}

test "giving up has no forecast, and an outage in the final cooling says nothing of the cone" {
  (time_fired, verdict, mentions) = each(
    (650m, "Heat work: 87% of cone 6.\n                   Giving up: ", 1),
    (11h, "in stage 5.\n                   Cooling on from here", 0),
  )
  var firing = fired_for(cone_glaze(), time_fired)
  told = firing.events.size
  firing.resume(1100, Elapsed { time: 4h })
  words = entries(firing.events[told..], firing.plan)
  expect words.contains(verdict) and words.count("cone") == mentions
}

test "an outage that ends the heating says so, and keeps the final cooling's soaks" {
  var firing = fired_for(cone_glaze(), 652m)
  firing.resume(1132, Elapsed { time: 20m })
  expect entries(firing.events.last_items(1), firing.plan) == """
     11:12    1132 °C  OUTAGE: no readings for 20m.
                       It was at 1220 °C, in stage 4 with 11m of 20m soaked.
                       Heat work: 95% of cone 6.
                       Cooling from here: 95% of cone 6 is enough.
                         stage 5: cool from 1132 to 1000 °C at 150/h
                         stage 6: soak at 1000 °C for 30m
                         stage 7: cool from 1000 to 80 °C at 100/h
                         about 10h35m in all

    """
}

test "a forgiven outage has its verdict, and then the revised schedule" {
  var firing = fired_for(forgiving_plan(), 68m + 30s)
  firing.resume(60, Elapsed { time: 4h })
  expect entries(firing.events.last_items(1), firing.plan) == """
      5:08      60 °C  OUTAGE: no readings for 4h.
                       It was at 140 °C, in stage 2 with 8m of 20m soaked.
                       Continuing: an outage below 200 °C is forgiven.
                         stage 2: heat from 60 to 140 °C at 120/h
                         stage 2: soak at 140 °C for 12m
                         stage 3: cool from 140 to 110 °C at 60/h
                         stage 4: soak at 110 °C for 10m
                         stage 5: cool from 110 to 50 °C at 120/h
                         about 2h2m in all

    """
}

test "the summary counts forgiven outages, and mentions forgiving only if there were some" {
  cases: List<(List<Span>, Str)> = [
    ([4h], "1 outage, with 4h away, of which 4h is forgiven."),
    ([11h, 2h, 1h], "3 outages, with 14h away, of which 12h is forgiven."),
    ([0s], "1 outage, with 0s away, of which 0s is forgiven."),
    ([13h], "1 outage, with 13h away."),
  ]
  (times, line) = cases[each(0..cases.size)]
  var firing = fired_for(forgiving_plan(), 70m)
  for time in times { firing.resume(130, Elapsed { time }) }
  expect summary(firing).ends_with("\n{line}\n")
}

test "the time away that's quoted beside the limit leaves out what's forgiven" {
  (time_fired, verdict) = each((70m, "Giving up"), (115m, "Cutting the soak short"))
  var firing = fired_for(forgiving_plan(), time_fired)
  for time in [10h, 4h] { firing.resume(109, Elapsed { time }) }
  expect whole(firing).contains("{verdict}: the time away comes to 4h, and the limit is 3h.")
}
