// What the potter asked for: the stages of a firing, and the limits to keep while following them.
import json { Json }
import ./units { Celsius, Rate, Span }

// A ramp goes to its temperature at its rate. A soak holds the temperature that the ramp before it
// reached, and has that ramp's rate, to get back there by if the kiln has strayed.
pub data Stage { temperature: Celsius, rate: Rate, soak: Span? = none }

// The fastest that the kiln may be heated between two temperatures. Where bands overlap, the
// slowest one applies.
pub data Band { low: Celsius, high: Celsius, rate: Rate }

// How much heat and time an outage may cost.
pub data Allowance { degrees: Celsius, time: Span }

pub data Limits {
  bands: List<Band>,
  tolerance: Celsius,  // how far the kiln may be from a temperature, and still count as at it
  continue_within: Allowance,
  reheat_rate: Rate,
  give_up_past: Allowance,
}

pub type Plan {
  pub readonly stages: List<Stage>,
  pub readonly limits: Limits,
  pub readonly cooling_stage: Size,  // where the final cooling begins
}
  claim falls_for_good(@stages, @cooling_stage)
  claim every earlier in 0..@cooling_stage { not falls_for_good(@stages, earlier) }

pub Plan is Json

// Says whether this stage lowers the temperature, and no later one raises it.
fn falls_for_good(stages: [Stage], at: Size) -> Bool {
  1 <= at < stages.size
    and stages[at].temperature < stages[at - 1].temperature
    and every later in at..stages.size {
      stages[later].temperature <= stages[later - 1].temperature
    }
}

// Returns none if the stages have no final cooling.
pub fn Plan.of(stages: [Stage], limits: Limits) -> Plan? {
  claim (result is none) == every at in 0..stages.size { not falls_for_good(stages, at) }
  claim if result is some(plan) { plan.stages == stages and plan.limits == limits }

  for at in 0..stages.size {
    if falls_for_good(stages, at) { return Plan { stages, limits, cooling_stage: at } }
  }

  none
}

// Says whether heating from one temperature up to another passes through any of this band.
pub fn Band.is_crossed(self, from: Celsius, to: Celsius) -> Bool {
  max(from, @low) < min(to, @high)
}

// Says whether a kiln with this reading counts as being at the wanted temperature.
pub fn Limits.is_at(self, reading: Celsius, wanted: Celsius) -> Bool {
  claim result == (wanted - @tolerance <= reading <= wanted + @tolerance)

  (reading - wanted).abs() <= @tolerance
}
