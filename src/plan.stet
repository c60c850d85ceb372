// What the potter asked for: the stages of a firing, and the limits to keep while following them.
import json { Json }
import ./cone { Aim }
import ./units { Celsius, Rate, Span }

// The room is at 20 °C, and the kiln's elements can't do much above 1320 °C. A stage outside this
// range might never end.
pub const lowest_stage = 30
pub const highest_stage = 1320

pub const highest_temperature = 2000

// A ramp goes to its temperature at its rate. A soak holds the temperature that the ramp before it
// reached, and has that ramp's rate, to get back there by if the kiln has strayed.
pub data Stage { temperature: Celsius, rate: Rate, soak: Span? = none }

// The fastest that the kiln may be heated between two temperatures. Where bands overlap, the
// slowest one applies.
pub data Band { low: Celsius, high: Celsius, rate: Rate }

// How much heat and time an outage may cost.
pub data Allowance { degrees: Celsius, time: Span }

pub const lowest_forgiving = 30
pub const highest_forgiving = 600

// Outages that begin below this temperature are forgiven, for up to this time in all.
pub data Forgiveness { below: Celsius, time: Span }
  where lowest_forgiving <= below <= highest_forgiving

pub data Limits {
  bands: List<Band>,
  tolerance: Celsius,  // how far the kiln may be from a temperature, and still count as at it
  continue_within: Allowance,
  reheat_rate: Rate,
  give_up_past: Allowance,
  forgiveness: Forgiveness? = none,
}

pub type Plan {
  pub readonly stages: List<Stage>,
  pub readonly limits: Limits,
  pub readonly cooling_stage: Size,  // where the final cooling begins
  pub readonly aim: Aim? = none,
}
  // These are tested as a saved plan is read.
  claim are_stages_sound(@stages) and @limits.cover_every_temperature()
  claim falls_for_good(@stages, @cooling_stage)
  claim every earlier in 0..@cooling_stage { not falls_for_good(@stages, earlier) }

pub Plan is Json

// Says whether the kiln can reach this stage, and a soak holds what the stage before it reached.
pub fn Stage.can_follow(self, previous: Stage?) -> Bool {
  lowest_stage <= @temperature <= highest_stage
    and (@soak is none
      or previous is some(ramp) and ramp.temperature == @temperature and ramp.rate == @rate)
}

pub fn are_stages_sound(stages: [Stage]) -> Bool {
  every at, stage in stages { stage.can_follow(stages.get(at - 1)) }
}

fn Limits.cover_every_temperature(self) -> Bool {
  @bands.any(band => band.low == 0 and band.high == highest_temperature)
}

// Says whether this stage lowers the temperature, and no later one raises it.
fn falls_for_good(stages: [Stage], at: Size) -> Bool {
  1 <= at < stages.size
    and stages[at].temperature < stages[at - 1].temperature
    and every later in at..stages.size {
      stages[later].temperature <= stages[later - 1].temperature
    }
}

// Returns none if the stages have no final cooling.
pub fn Plan.of(stages: [Stage], limits: Limits, aim: Aim? = none) -> Plan? {
  proved require are_stages_sound(stages) and limits.cover_every_temperature()
  claim (result is none) == every at in 0..stages.size { not falls_for_good(stages, at) }
  claim if result is some(plan) {
    plan.stages == stages and plan.limits == limits and plan.aim == aim
  }

  for at in 0..stages.size {
    if falls_for_good(stages, at) { return Plan { stages, limits, cooling_stage: at, aim } }
  }

  none
}

// Says whether heating from one temperature up to another passes through any of this band.
pub fn Band.is_crossed(self, from: Celsius, to: Celsius) -> Bool {
  max(from, @low) < min(to, @high)
}

// Says whether a kiln with this reading counts as being at the wanted temperature.
pub fn Limits.is_at(self, reading: Celsius, wanted: Celsius) -> Bool {
  claim result == (wanted - @tolerance <= reading <= wanted + @tolerance)

  (reading - wanted).abs() <= @tolerance
}
