// How much heat work a schedule's steps will give, if the kiln follows them smoothly and exactly.
import ./cone { Cone, doubling_degrees, full_work }
import ./course { Step }
import ./plan { Plan }
import ./units { Span }

pub type Forecast = due(stage: Size, after: Span) | falls_short(heat_work: Span)

// Adds the steps before the final cooling to the work that's already counted.
pub fn Forecast.of(steps: [Step], plan: Plan, cone: Cone, counted: Span) -> Forecast {
  require counted < full_work

  var heat_work = counted, time: Span = 0s
  for step in steps {
    if step.stage >= plan.cooling_stage { break }
    earned = work_in(step, cone)
    if heat_work + earned >= full_work {
      return :due(step.stage, time + time_to_earn(full_work - heat_work, step, cone))
    }

    heat_work += earned
    time += step.length()
  }

  :falls_short(heat_work)
}

// On a ramp the pace is exponential in time, and this is its exponent for one second.
fn growth(step: Step) -> F64 {
  :ramp(rate) = step.pace else return 0.0
  F64((step.to - step.from).units.sign() * rate) / 3600.0 / doubling_degrees * (2.0).ln()
}

fn work_in(step: Step, cone: Cone) -> Span {
  if step.from == step.to { return cone.work(step.from, step.length()) }
  units.span_of((cone.pace(step.to) - cone.pace(step.from)) / growth(step))
}

// The step has to earn at least this much.
fn time_to_earn(needed: Span, step: Step, cone: Cone) -> Span {
  at_first_pace = needed.float_seconds() / cone.pace(step.from)
  if step.from == step.to { return units.span_of(at_first_pace) }

  // Rounding may ask a falling ramp for a hair more than it could ever give.
  share_gained = max(at_first_pace * growth(step), -1.0)
  min(units.span_of(share_gained.log1p() / growth(step)), step.length())
}
