// What to do after an outage, going by the potter's limits.
import ./cone { Aim }
import ./plan { Allowance, Limits }
import ./stamp { Elapsed }
import ./units { Celsius, Degrees, Span }

pub data Outage {
  away: Elapsed,
  total_away: Span,  // in the whole firing, with this outage, and leaving out any that are forgiven
  heat_lost: Degrees,  // how far the kiln is below what the stage had reached, and still needs
  was_cooling: Bool,
  heat_work: Span = 0s,  // counted before it
}

pub type Decision =
  | carry_on
  | reheat
  | keep_cooling
  | cut_soak_short
  | give_up(Reason)
  | cool_early
  | forgive

pub type Reason = too_cold | too_long | time_unknown

// An outage is forgiven whole, or not at all.
pub fn is_forgiven(away: Elapsed, last_reading: Celsius, forgiven: Span, limits: Limits) -> Bool {
  forgiveness = limits.forgiveness else return false
  last_reading < forgiveness.below and away.is_known and away.time <= forgiveness.time - forgiven
}

// Makes the whole decision, by the first rule that applies. `forgiven` comes from `is_forgiven`,
// which has to be asked first, since the outage's total depends on it.
pub fn decide(
  outage: Outage,
  forgiven: Bool,
  was_soaking: Bool,
  limits: Limits,
  aim: Aim? = none,
) -> Decision {
  claim (result is :forgive) == forgiven
  claim (result is :keep_cooling | :cut_soak_short) == (outage.was_cooling and not forgiven)

  // Unless it's forgiven, a kiln is never heated again past the limits for giving up, or given up
  // inside them.
  spec can_be_saved = outage.away.is_known
    and outage.total_away <= limits.give_up_past.time
    and outage.heat_lost <= limits.give_up_past.degrees
  claim result is :forgive | :cool_early
    or (result is :carry_on | :reheat) == (can_be_saved and not outage.was_cooling)

  // Tiles that have the accepted share of their cone are neither reheated nor given up.
  claim if aim is some(wanted) and wanted.accepts(outage.heat_work) {
    result is not :reheat and result is not :give_up(_)
  } else {
    result is not :cool_early
  }

  if forgiven { return :forgive }
  if outage.was_cooling {
    is_out_of_time = was_soaking and outage.is_too_long(limits.give_up_past)
    return if is_out_of_time { :cut_soak_short } else { :keep_cooling }
  }

  reason = outage.reason_to_give_up(limits.give_up_past)
  if reason is none and outage.is_harmless(limits.continue_within) { return :carry_on }
  if aim is some(wanted) and wanted.accepts(outage.heat_work) { return :cool_early }
  if reason is some(why) { :give_up(why) } else { :reheat }
}

fn Outage.reason_to_give_up(self, limit: Allowance) -> Reason? {
  if not @away.is_known { return :time_unknown }
  if @is_too_long(limit) { return :too_long }
  if @heat_lost > limit.degrees { :too_cold } else { none }
}

fn Outage.is_too_long(self, limit: Allowance) -> Bool { @total_away > limit.time }

fn Outage.is_harmless(self, limit: Allowance) -> Bool {
  @heat_lost <= 0 or (@heat_lost <= limit.degrees and @away.time <= limit.time)
}
