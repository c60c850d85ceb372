// What to do after an outage, going by the potter's limits.
import ./cone { Aim }
import ./plan { Limits }
import ./stamp { Elapsed }
import ./units { Celsius, Degrees, Span }

pub data Outage {
  away: Elapsed,
  total_away: Span,  // in the whole firing, with this outage, and leaving out any that are forgiven
  heat_lost: Degrees,  // how far the kiln is below what the stage had reached, and still needs
  was_cooling: Bool,
  heat_work: Span = 0s,  // counted before it
}

pub type Decision =
  | carry_on
  | reheat
  | keep_cooling
  | cut_soak_short
  | give_up(Reason)
  | cool_early
  | forgive

pub type Reason = too_cold | too_long | time_unknown

// An outage is forgiven whole, or not at all.
pub fn is_forgiven(away: Elapsed, last_reading: Celsius, forgiven: Span, limits: Limits) -> Bool {
  forgiveness = limits.forgiveness else return false
  last_reading < forgiveness.below and away.is_known and away.time <= forgiveness.time - forgiven
}

// Decides on an outage that isn't forgiven. Tiles that have the accepted share of their cone are
// neither reheated nor given up.
pub fn decide(outage: Outage, was_soaking: Bool, limits: Limits, aim: Aim? = none) -> Decision {
  claim (result is :keep_cooling | :cut_soak_short) == outage.was_cooling

  // A kiln is never heated again past the limits for giving up, or given up inside them.
  spec can_be_saved = outage.away.is_known
    and outage.total_away <= limits.give_up_past.time
    and outage.heat_lost <= limits.give_up_past.degrees
  claim result is :cool_early
    or (result is :carry_on | :reheat) == (can_be_saved and not outage.was_cooling)
  claim if aim is some(wanted) and wanted.accepts(outage.heat_work) {
    result is not :reheat and result is not :give_up(_)
  } else {
    result is not :cool_early
  }

  decision = decide_by_limits(outage, was_soaking, limits)
  has_enough = aim is some(wanted) and wanted.accepts(outage.heat_work)
  if has_enough and decision is :reheat | :give_up(_) { :cool_early } else { decision }
}

fn decide_by_limits(outage: Outage, was_soaking: Bool, limits: Limits) -> Decision {
  is_too_long = outage.total_away > limits.give_up_past.time
  if outage.was_cooling {
    return if was_soaking and is_too_long { :cut_soak_short } else { :keep_cooling }
  }

  if not outage.away.is_known { return :give_up(:time_unknown) }
  if is_too_long { return :give_up(:too_long) }
  if outage.heat_lost > limits.give_up_past.degrees { return :give_up(:too_cold) }

  is_slight = outage.heat_lost <= limits.continue_within.degrees
    and outage.away.time <= limits.continue_within.time
  if is_slight or outage.heat_lost <= 0 { :carry_on } else { :reheat }
}
