// Counting heat work, and ending the heating by it.
import server/scenarios { CommandResult, run_command, wait }
import ../account
import ../firing { Ending, Firing }
import ../outage { Decision }
import ../plan_file
import ../samples { cone_line, limit_lines, plan_with }
import ../stamp { Elapsed }
import ../units { Celsius, Span }
import ./on_target { after_outage, fired_until, first_steps, follow_until, glaze_at_stage }
import ./workshop {
  account_file, elements_are_on, fire_and_cut_power, in_workshop, resume_to_end, start_firing,
}

with scenarios

// Returns a firing that has just begun at this temperature, in a plan with the given heating.
fn cone_6_from(temperature: Celsius, heating: Str, accepted: Int = 50) -> Firing {
  cooling = "ramp to 1000 at 150/h\nsoak 30m\nramp to 80 at 100/h"
  plan = plan_with("{heating}\n{cooling}\nfire to cone 6 and accept {accepted}%")
  Firing.start(plan, temperature)
}

test "a reading earns heat work for the time since the last, up to 30 s, at the cooler of the two" {
  cases: List<(Celsius, Celsius, Span, Span)> = [
    (1222, 1222, 29s, 29s),
    (1222, 1222, 30s, 30s),
    (1222, 1222, 2m, 30s),
    (1204, 1222, 30s, 15s),
    (1222, 1204, 30s, 15s),
    (1240, 1258, 30s, 1m),
  ]
  (before, after, elapsed, earned) = cases[each(0..cases.size)]
  var firing = cone_6_from(before, "ramp to 1260 at 60/h")
  firing.follow(after, elapsed)
  expect firing.heat_work == earned
}

test "an outage earns no heat work and loses none, and the reheat after it counts" {
  var firing = cone_6_from(1222, "ramp to 1222 at 60/h\nsoak 1h")
  firing.follow(1222, 30s)
  expect after_outage(edit firing, 1222, each(1s, 30s, 9m)) == :carry_on and firing.heat_work == 30s
  expect after_outage(edit firing, 1186, 20m) == :reheat and firing.heat_work == 30s
  firing.follow(1187, 30s)
  expect firing.heat_work == 37.5s
}

test "the reading that ends the heating is the last to earn heat work" {
  var firing = cone_6_from(1222, "ramp to 1222 at 60/h\nsoak 1m")
  follow_until(edit firing, now => now.is_cooling())
  expect firing.heat_work == 90s
  follow_until(edit firing, now => now.is_over())
  expect firing.heat_work == 90s
}

test "a firing without a cone counts nothing" { expect glaze_at_stage(5).heat_work == 0s }

test "the cone is down at the reading that brings the count to exactly 100%" {
  var firing = cone_6_from(1222, "ramp to 1222 at 60/h\nsoak 1h\nramp to 1250 at 60/h\nsoak 1h")
  for _ in 0..51 { firing.follow(1222, 30s) }
  firing.follow(1222, 30s - 1us)
  expect not firing.is_cooling()

  firing.follow(1222, 1us)
  expect firing.events.last()?.what is some(:cone_down(_, _)) and not firing.course.is_given_up
  expect first_steps(firing, 2) == """
    stage 5: cool from 1222 to 1000 °C at 150/h
    stage 6: soak at 1000 °C for 30m
    """

  follow_until(edit firing, now => now.is_over())
  expect firing.heat_work == 26m
  expect firing.events.any(event => event.what == :stage_ended(5, 30m))
}

test "the cooling begins from where the kiln is, even if that's far from its target" {
  reading = Celsius(each(1230, 1300))
  var firing = cone_6_from(1260, "ramp to 1260 at 60/h\nsoak 1h")
  for _ in 0..12 { firing.follow(1260, 30s) }  // This makes 99.7%.
  firing.follow(reading, 30s)
  expect firing.is_cooling() and firing.course.target == reading - 1.25
}

test "a cone that's due after a slight outage in a short soak does come down" {
  stages = "ramp to 1220 at 100/h\nsoak 11m\nramp to 1100 at 150/h"
  limits = limit_lines(slow_band: "100/h", tolerance: 15)
  plan = plan_file.parse("{stages}\n{limits}\n{cone_line}")
  var firing = fired_until(plan, now => now.course.stage == 1)
  expect after_outage(edit firing, 1206.5, 4m + 43s) == :carry_on
  expect account.entries(firing.events.last_items(1), firing.plan).contains("cone 6 is due")

  follow_until(edit firing, now => now.is_over())
  expect firing.ending() == :fired and firing.heat_work >= 26m
}

// Returns a firing that's soaking at 1222 °C with exactly this much work. It accepts 13m.
fn soaking_with(heat_work: Span) -> Firing {
  var firing = cone_6_from(1222, "ramp to 1222 at 60/h\nsoak 1h", accepted: 50)
  while firing.heat_work < heat_work { firing.follow(1222, min(heat_work - firing.heat_work, 30s)) }
  firing
}

test "with the accepted share, an outage cools the kiln where it would have reheated or given up" {
  cases: List<(Celsius, Elapsed, Decision)> = [
    (1200, Elapsed { time: 5m }, :reheat),
    (1221, Elapsed { time: 11m }, :reheat),
    (900, Elapsed { time: 1h }, :give_up(:too_cold)),
    (1222, Elapsed { time: 4h }, :give_up(:too_long)),
    (1222, Elapsed { time: 1m, is_known: false }, :give_up(:time_unknown)),
  ]
  (temperature, away, otherwise) = cases[each(0..cases.size)]
  (heat_work, expected) = each((13m, Decision.cool_early), (13m - 1us, otherwise))
  var firing = soaking_with(heat_work)
  firing.resume(temperature, away)
  expect firing.events[2].what is :resumed(resumption) and resumption.decision == expected
  expect firing.time_away == away.time and firing.heat_work == heat_work
  expect firing.course.is_given_up == (expected is :give_up(_))
  expect firing.is_cooling() == (expected != :reheat)
}

test "with the accepted share, an outage that needs no reheat is still carried on from" {
  (temperature, time) = each((1207, 10m), (1222, 3h))
  var firing = soaking_with(25m)
  expect after_outage(edit firing, Celsius(temperature), time) == :carry_on
    and not firing.is_cooling()
}

test "a forgiven outage earns no heat work, and doesn't end the heating at the accepted share" {
  lines = "ramp to 1222 at 60/h\nsoak 1h\nforgive outages below 600 for 12h"
  var firing = cone_6_from(1222, lines)
  follow_until(edit firing, now => now.heat_work >= 20m)
  firing.follow(599, 30s)
  (heat_work, soaked) = (firing.heat_work, firing.course.soaked)
  expect after_outage(edit firing, Celsius(each(200, 1222)), 4h) == :forgive
    and not firing.is_cooling()
  expect firing.heat_work == heat_work and firing.course.soaked == soaked
}

test "an outage that ends the heating counts toward the time that cuts a later soak short" {
  var firing = soaking_with(13m)
  expect after_outage(edit firing, 1100, 4h) == :cool_early
  follow_until(edit firing, now => now.course.soaked == 10m)
  expect after_outage(edit firing, 1000, 1s) == :cut_soak_short
}

test "heating that runs out below the accepted share cools as written, and is underfired" {
  // The forecast is past 50%, but a kiln that starts hot gets one reading of the ramp.
  (last_reading, ending) = each((30s, Ending.fired), (30s - 1us, Ending.underfired))
  var firing = cone_6_from(1222, "ramp to 1222 at 60/h\nsoak 12m30s", accepted: 50)
  firing.follow(1222, last_reading)
  follow_until(edit firing, now => now.is_over())
  expect firing.ending() == ending
  expect firing.events.any(event => event.what == :stage_ended(3, 30m))
}

test "giving up is reported before underfiring, and that before a soak that's cut short" {
  (soak, stage, ending) = each(
    ("1m", 1, Ending.given_up),
    ("1m", 3, :underfired),
    ("20m", 3, :soak_cut_short),
    ("1h", 3, :soak_cut_short),
  )
  var firing = cone_6_from(1222, "ramp to 1222 at 60/h\nsoak {soak}")
  follow_until(edit firing, now => now.course.stage == stage)
  firing.resume(20, Elapsed { time: 24h })
  expect firing.ending() == ending
}

// The kiln is at 998 °C after about 3h30m, and the cone is down a quarter of an hour later.
const bisque_schedule = """
  ramp to 998 at 400/h
  soak 1h
  ramp to 990 at 100/h
  soak 5m
  heat at most 400/h
  tolerance 2 degrees
  continue within 2 degrees and 10m
  reheat at 60/h
  give up past 100 degrees or 3h
  fire to cone 06 and accept 70%
  """

test "a firing to a cone ends with 0 once the cone is down and the kiln has cooled" {
  in_workshop(() => {
    runner = start_firing(bisque_schedule)
    expect runner.wait_for_exit(5h) == 0 and not elements_are_on()
    expect runner.stdout().contains("Cone 06 is down, in stage 2 with ")
    expect runner.stdout().contains("Stage 4 ended: soaked 5m")
    expect runner.stdout().contains("\nFired in 3h")
    expect account_file().ends_with(runner.stdout())
    expect run_command("account f") == CommandResult { stdout: account_file() }
  })
}

test "a power cut keeps the heat work that was saved, and that decides how the firing goes on" {
  (fired_for, verdict) = each((212m, "Reheating gently"), (224m, "Cooling from here"))
  in_workshop(() => {
    fire_and_cut_power(bisque_schedule, after: fired_for + 15s)
    saved_work = run_command("account f").stdout.cut_text("\nHeat work: ").1 else "none"
    wait(3m)
    result = resume_to_end()
    expect result.exit_code == 0 and result.stdout.contains(verdict)
    expect result.stdout.contains("  Heat work: {saved_work}")
  })
}

test "a firing that's underfired ends with 3" {
  // The kiln can't keep to this ramp, and the tolerance lets the heating end well short of it.
  schedule = """
    ramp to 1000 at 9999/h
    soak 20m
    ramp to 990 at 100/h
    soak 5m
    heat at most 9999/h
    tolerance 90 degrees
    continue within 2 degrees and 10m
    reheat at 60/h
    give up past 100 degrees or 3h
    fire to cone 06 and accept 70%
    """
  in_workshop(() => {
    runner = start_firing(schedule)
    expect runner.wait_for_exit(5h) == 3
    expect runner.stdout().contains("\nUnderfired, and cooled after 3h")
    expect run_command("resume f").exit_code == 3
  })
}
