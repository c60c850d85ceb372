// Helpers for tests that give a firing its readings themselves. Unless a test says otherwise, each
// reading is on time, and finds the kiln just where it was told to be.
import ../account
import ../firing { Firing }
import ../outage { Decision }
import ../plan { Plan }
import ../samples { forgive_line, glaze, plan_with }
import ../stamp { Elapsed }
import ../units { Celsius, Degrees, Span }

pub fn follow_until(edit firing: Firing, is_there: fn(Firing) -> Bool) {
  while not is_there(firing) { firing.follow(firing.course.target, 30s) }
}

// Stops sooner if the firing ends.
pub fn follow_for(edit firing: Firing, time: Duration) {
  end = firing.age + time
  follow_until(edit firing, now => now.is_over() or now.age >= end)
}

// Starts with a cold kiln.
pub fn fired_until(plan: Plan, is_there: fn(Firing) -> Bool) -> Firing {
  var firing = Firing.start(plan, 20)
  follow_until(edit firing, is_there)
  firing
}

pub fn fired_for(plan: Plan, time: Duration) -> Firing { fired_until(plan, now => now.age >= time) }

pub fn glaze_at_stage(stage: Size) -> Firing {
  fired_until(glaze(), now => now.course.stage == stage)
}

pub fn glaze_after_8m_of_soak() -> Firing { fired_until(glaze(), now => now.course.soaked == 8m) }

// Returns a firing that has soaked for 3h of 8h, at a temperature that it rose to at 120/h.
pub fn drying_at(temperature: Int, line: Str = forgive_line) -> Firing {
  stages = "ramp to {temperature} at 120/h\nsoak 8h\nramp to 540 at 150/h\nramp to 80 at 100/h"
  fired_until(plan_with("{stages}\n{line}"), now => now.course.soaked == 3h)
}

// Resumes the firing, and returns what was decided.
pub fn after_outage(edit firing: Firing, temperature: Celsius, time: Span) -> Decision {
  at = firing.events.size
  firing.resume(temperature, Elapsed { time })
  :resumed(resumption) = firing.events[at].what else panic("an outage is noted first")
  resumption.decision
}

// Returns the first lines of the schedule from here on.
pub fn first_steps(firing: Firing, count: Size) -> Text {
  account.schedule_lines(firing.course.schedule(firing.plan)).first_items(count).join("\n")
}

pub fn is_cone_down(firing: Firing) -> Bool { firing.events.any(e => e.what is :cone_down(_, _)) }

pub fn latest_loss(firing: Firing) -> Degrees {
  some(:resumed(resumption)) = firing.events.last_where(event => event.what is :resumed(_))?.what
    else panic("there has been an outage")
  resumption.outage.heat_lost
}
