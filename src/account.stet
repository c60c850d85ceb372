// Puts schedules into words for the potter.
import ./course { Step }
import ./units { Span, degrees_text, time_text }

// Returns a line for each step, and one for the time that they take.
pub fn schedule_lines(steps: [Step]) -> List<Text> {
  var lines = List<Text>(), total: Span = 0s
  for step in steps {
    lines.push("stage {step.stage + 1}: {step_text(step)}")
    total += step.length()
  }

  lines + ["about {time_text(total.round_up(1m))} in all"]
}

fn step_text(step: Step) -> Text {
  from = degrees_text(step.from)
  match step.pace {
    :ramp(rate) => {
      verb = if step.to > step.from { "heat" } else { "cool" }
      "{verb} from {from} to {degrees_text(step.to)} °C at {rate}/h"
    }
    :soak(length) => "soak at {from} °C for {time_text(length)}"
  }
}
