// Fires odd schedules to a cone on the simulated kiln, with outages and late readings anywhere, and
// keeps a count of its own: 26 minutes at the cone's temperature is 100%, and the pace doubles
// every 18 degrees.
import json
import ../account
import ../cone { Aim, Cone }
import ../firing { Firing }
import ../kiln
import ../plan { Plan, Stage }
import ../samples { glaze }
import ../stamp { Elapsed }
import ../units { Celsius, Degrees, Rate }
import ./on_target { is_cone_down }

// The kiln starts near the cone's temperature and stops not far below it, so firings are short.
type Offset = Int where -60 <= it <= 35
type Brisk = Rate where it >= 60
type Minutes = Int where 0 <= it <= 40
type Gap = Int where 30 <= it <= 120  // in seconds, between two readings with no outage
type Readings = Int where 0 <= it <= 80
type Few<T> = List<T> where it.size <= 4

data Segment { to: Offset, rate: Brisk, soak: Minutes }
data Break { after: Readings, away: Minutes, is_known: Bool }

fn near(cone: Cone, offset: Int) -> Celsius { cone.temperature + Degrees(offset) }

fn plan_of(aim: Aim, segments: [Segment]) -> Plan {
  var stages: List<Stage> = [Stage { temperature: near(aim.cone, -60), rate: 150 }]
  for Segment { to, rate, soak } in segments.sorted_by(segment => segment.to) {
    temperature = near(aim.cone, to)
    stages.push(Stage { temperature, rate })
    if soak > 0 { stages.push(Stage { temperature, rate, soak: soak * 1m }) }
  }

  cooled = Stage { temperature: near(aim.cone, -70), rate: 150 }
  stages.extend([cooled, Stage { ..cooled, soak: 5m }])
  Plan.of(stages, glaze().limits, aim) else panic("the last ramp is the coolest")
}

test "the count is right, a cone that's down stays down, and the ending goes by the count" (
  aim: Aim,
  start: Offset,
  segments: Few<Segment>,
  breaks: Few<Break>,
  gaps: Few<Gap>,
) {
  var firing = Firing.start(plan_of(aim, segments), near(aim.cone, start))
  var percent = 0.0, breaks_taken = 0, readings = 0
  accepted = F64(aim.accepted)
  while not firing.is_over() {
    expect firing.age < 48h  // It doesn't get stuck.
    (before, target) = (firing.temperature, firing.course.target)
    (was_cooling, was_down) = (firing.is_cooling(), is_cone_down(firing))
    if breaks.get(breaks_taken) is some(next) and next.after == readings {
      away = Elapsed { time: next.away * 1m, is_known: next.is_known }
      told = firing.events.size
      firing = json.decode<Firing>(json.encode(firing))
      firing.resume(kiln.temperature_after(before, target, away.time), away)
      (breaks_taken, readings) = (breaks_taken + 1, 0)

      :resumed(resumption) = firing.events[told].what else panic("an outage is noted first")
      if resumption.decision is :reheat | :give_up(_) { expect percent < accepted + 0.001 }
      if resumption.decision is :cool_early { expect percent > accepted - 0.001 }
    } else {
      gap = (gaps.get(readings % 16) else 30) * 1s
      firing.follow(kiln.temperature_after(before, target, gap), gap)
      readings += 1

      above_cone = F64(min(before, firing.temperature) - aim.cone.temperature)
      if not was_cooling { percent += 100.0 * 0.5 / 26.0 * (2.0).pow(above_cone / 18.0) }
    }

    expect (firing.heat_work.float_seconds() / 15.6).is_near(percent, 0.001)
    expect if is_cone_down(firing) { percent > 99.999 } else { percent < 100.001 }
    if was_down { expect firing.temperature <= before }
  }

  if firing.ending() == :fired or firing.ending() == :soak_cut_short {
    expect percent > accepted - 0.001
  } else {
    expect percent < accepted + 0.001
  }

  expect account.whole(firing).contains("\nHeat work: ")
}
