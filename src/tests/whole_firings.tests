// Runs odd schedules against the simulated kiln, with outages anywhere. These tests look at what
// happens to the tiles, and not at what the runner asks for.
import ../firing { Firing }
import ../kiln
import ../plan { Allowance, Band, Forgiveness, Limits, Plan, Stage }
import ../stamp { Elapsed }
import ../units { Celsius, Degrees, Rate }

// The temperatures are low and few, so that firings are short and bands meet stages.
type Level = Int where 3 <= it <= 15
type Brisk = Rate where it >= 60
type Minutes = Int where 0 <= it <= 120
type Gap = Int where 30 <= it <= 120  // in seconds, between two readings with no outage
type Tolerance = Int where 1 <= it <= 30

data Segment { level: Level, rate: Brisk, soak: Minutes }
data SlowBand { low: Level, high: Level, rate: Brisk }
data Break { after_readings: u8, away: Minutes }
data Leeway { below: Level, time: Minutes }
type Few<T> = List<T> where it.size <= 5

fn plan_of(
  segments: [Segment],
  slow: [SlowBand],
  tolerance: Tolerance,
  leeway: Leeway? = none,
) -> Plan {
  var stages: List<Stage> = [Stage { temperature: 100, rate: 9999 }]
  for Segment { level, rate, soak } in segments {
    temperature = Celsius(level * 10 + 5)
    stages.push(Stage { temperature, rate })
    if soak > 0 { stages.push(Stage { temperature, rate, soak: soak * 1m }) }
  }

  stages.push(Stage { temperature: 30, rate: 9999 })
  limits = Limits {
    bands: slow.map(band => {
      Band { low: Celsius(band.low * 10), high: Celsius(band.high * 10), rate: band.rate }
    }) + [Band { low: 0, high: 2000, rate: 9999 }],
    tolerance: Celsius(tolerance),
    continue_within: Allowance { degrees: 5, time: 10m },
    reheat_rate: 80,
    give_up_past: Allowance { degrees: 40, time: 4h },
    forgiveness: leeway.map(given => {
      Forgiveness { below: Celsius(given.below * 10), time: given.time * 1m }
    }),
  }

  Plan.of(stages, limits) else panic("the last stage is the coolest")
}

fn is_past(limit: Allowance, lost: Degrees, time: Duration) -> Bool {
  lost > limit.degrees or time > limit.time
}

// Each run of 16 readings begins with the given gaps, and the rest are on time.
fn check_firing(plan: Plan, breaks: [Break], gaps: [Gap]) {
  var firing = Firing.start(plan, 20), watched = List.filled(plan.stages.size, 0s)
  var breaks_taken = 0, readings = 0, forgiven = 0s, counted = 0s
  var hottest: Celsius = 20   // since the stage began, or an outage was forgiven
  var gentle_to: Celsius = 0  // the heat that a reheat has yet to win back
  while not firing.is_over() {
    expect firing.age < 48h  // It doesn't get stuck.
    (before, stage, was_cooling) = (firing.temperature, firing.course.stage, firing.is_cooling())
    if breaks.get(breaks_taken) is some(next) and next.after_readings == readings {
      time = next.away * 1m
      was_given_up = firing.course.is_given_up

      // An older firing's events are enough to find the same hottest reading.
      var upgraded = copy firing
      upgraded.upgrade_from_version_1()
      expect upgraded == firing

      firing.resume(kiln.temperature_after(before, firing.course.target, time), Elapsed { time })
      (breaks_taken, readings) = (breaks_taken + 1, 0)
      needed = min(hottest, plan.stages[stage].temperature)
      lost = needed - firing.temperature

      if plan.limits.forgiveness is some(line)
          and before < line.below
          and forgiven + time <= line.time {
        forgiven += time
        hottest = firing.temperature
        expect firing.course.is_given_up == was_given_up
      } else {
        counted += time
        is_lost = not was_cooling and is_past(plan.limits.give_up_past, lost, counted)
        expect firing.course.is_given_up == (was_given_up or is_lost)
        if is_past(plan.limits.continue_within, lost, time) { gentle_to = max(gentle_to, needed) }
      }

      expect firing.time_forgiven == forgiven and firing.time_away == counted
    } else {
      seconds = gaps.get(readings % 16) else 30
      gap = seconds * 1s
      firing.follow(kiln.temperature_after(before, firing.course.target, gap), gap)
      readings += 1

      off_by = max(
        (before - plan.stages[stage].temperature).abs(),
        (firing.temperature - plan.stages[stage].temperature).abs(),
      )
      if off_by <= plan.limits.tolerance { watched[stage] += min(gap, 30s) }
      if before < gentle_to {
        expect (firing.temperature - before) * 3600 <= Degrees(plan.limits.reheat_rate) * seconds
      }

      for band in plan.limits.bands {
        in_band: Degrees = min(firing.temperature, band.high) - max(before, band.low)
        expect in_band * 3600 <= Degrees(band.rate) * seconds
      }
    }

    if was_cooling { expect firing.temperature <= before }
    if firing.course.stage != stage or firing.temperature > hottest { hottest = firing.temperature }
    if firing.temperature >= gentle_to { gentle_to = 0 }
  }

  for event in firing.events {
    if event.what is :stage_ended(stage, soaked) { expect soaked <= watched[stage] }
  }

  if breaks.is_empty() { expect firing.ending() == :fired }
  if firing.ending() == :fired {
    for at, stage in plan.stages { expect watched[at] >= (stage.soak else 0s) }
  }
}

test "the kiln keeps to the limits, is never reheated, gets its soaks, and ends" (
  segments: Few<Segment>,
  slow: Few<SlowBand>,
  tolerance: Tolerance,
  breaks: Few<Break>,
  gaps: Few<Gap>,
  leeway: Leeway,
) {
  check_firing(plan_of(segments, slow, tolerance), breaks, gaps)
  check_firing(plan_of(segments, slow, tolerance, leeway), breaks, gaps)
}

type Soon = u8 where it <= 10

test "outages that come close together are each charged only for heat that wasn't forgiven" (
  segment: Segment,
  tolerance: Tolerance,
  outages: Few<(Soon, Minutes)>,
  leeway: Leeway,
) {
  // The first comes near 100 °C. It's past the limit for continuing, and nearly for giving up.
  var breaks: List<Break> = [Break { after_readings: 24, away: 120 }]
  for (after_readings, away) in outages { breaks.push(Break { after_readings, away }) }
  for given in [leeway, Leeway { below: 15, time: 120 }] {
    check_firing(plan_of([segment], [], tolerance, given), breaks, [])
  }
}

test "a kiln that lags within the tolerance doesn't race through a slow band" {
  check_firing(plan_of([], [SlowBand { low: 3, high: 4, rate: 60 }], 4), [], [])
}

test "from any stage, a firing ends even if no runner lives to take a second reading" (
  segments: Few<Segment>,
  tolerance: Tolerance,
  healthy_stages: u8,
  gap: Gap,
  leeway: Leeway,
) {
  var firing = Firing.start(plan_of(segments, [], tolerance, each(none, some(leeway))), 20)
  while firing.course.stage < Int(healthy_stages) % firing.plan.stages.size {
    firing.follow(kiln.temperature_after(firing.temperature, firing.course.target, 30s), 30s)
  }

  time = gap * 1s
  while not firing.is_over() {
    expect firing.age < 48h
    temperature = kiln.temperature_after(firing.temperature, firing.course.target, time)
    firing.resume(temperature, Elapsed { time })
  }
}
