// What an outage does to a firing. The decision itself is in outage.stet.
part of firing

// Takes the first reading after an outage, decides what to do, and revises the course.
pub fn Firing.resume(edit self, temperature: Celsius, away: Elapsed) {
  require not @is_over()
  spec was = old self
  spec forgiven = is_forgivable(was, away)
  spec cools_early = has_to_cool_early(was, temperature, away)
  spec gives_up = is_beyond_saving(was, temperature, away) and not has_enough(was)
  spec skips_heating = was.course.is_given_up or gives_up or cools_early

  // The outage's time counts as away or as forgiven, and earns no soak time or heat work.
  claim has_taken_reading(was, self, temperature, forgiven)
  claim @time_away == if forgiven { was.time_away } else { was.time_away + away.time }
  claim @time_forgiven == if forgiven { was.time_forgiven + away.time } else { was.time_forgiven }
  claim @course.soaked == if @course.stage == was.course.stage { was.course.soaked } else { 0s }
  claim records_soak_time(was, self, was.course.soaked)
  claim @heat_work == was.heat_work

  // The firing does what the potter's limits say, and records that.
  claim @course.is_given_up == (was.course.is_given_up or gives_up)
  claim if gives_up or cools_early { @is_cooling() }
  claim reheats_what_is_owed(was, self, temperature, away)
  claim is_unharmed_by_forgiving(was, self, temperature)
  claim records_the_outage(was, self, temperature, away)

  // No stage ends early without cause.
  claim keeps_whole_ramps(was, self, temperature, skips_heating)
  claim skips_heating or leaves_no_climb(was, self, temperature, temperature)
  claim skips_heating or keeps_whole_soaks(was, self, was.course.soaked)
  claim @course.is_given_up or ends_soaks_only_for_cause(was, self, temperature, away)

  // Every outage adds to the time away or uses up forgiveness, so restarts can't hold any soak for
  // ever.
  claim if is_soak_out_of_time(was, away) { @course.stage > was.course.stage }

  // The revised schedule starts no higher than the kiln, which would otherwise race up to it.
  claim if was.is_cooling() { @course.target <= temperature } else { @course.target == temperature }

  // A final cooling goes on at its own pace, and tiles that have had their heat work are in it.
  claim is_never_reheated(was, self, temperature)
  claim keeps_cooling(was, self, temperature, away.time)
  claim if @heat_work >= 26m { @is_cooling() and @course.target <= temperature }
  claim if was.is_cooling() {
    from = min(was.course.target, temperature)
    @course.keeps_pace(@plan, from, min(away.time, reading_interval))
  }

  resumption = @assess_outage(temperature, away)
  @record_outage(resumption, temperature)
  @pass_done_stages()

  // Otherwise a runner that kept dying before its second reading would hold the kiln where it is.
  if resumption.outage.was_cooling and not @is_over() {
    @course.steer(@plan, resumption.last_course.target, temperature, away.time)
  }
}

// Works out what the outage cost and what to do about it, and changes nothing.
fn Firing.assess_outage(self, temperature: Celsius, away: Elapsed) -> Resumption {
  require not @is_over()

  forgiven = is_forgiven(away, @temperature, @time_forgiven, @plan.limits)
  facts = Outage {
    away,
    total_away: if forgiven { @time_away } else { @time_away + away.time },
    heat_lost: @heat_needed() - temperature,
    was_cooling: @is_cooling(),
    heat_work: @heat_work,
  }

  was_soaking = @plan.stages[@course.stage].soak is not none
  decision = outage.decide(facts, forgiven, was_soaking, @plan.limits, @plan.aim)
  Resumption {
    last_temperature: @temperature,
    last_course: @course,
    outage: facts,
    decision,
    revised: @revised_course(decision, temperature),
  }
}

// Returns the temperature that heat lost is measured from, and that a reheat climbs back to.
fn Firing.heat_needed(self) -> Celsius {
  require not @is_over()

  min(@hottest, @plan.stages[@course.stage].temperature)
}

fn Firing.revised_course(self, decision: Decision, temperature: Celsius) -> Course {
  require not @is_over()

  match decision {
    :carry_on | :forgive | :keep_cooling | :cut_soak_short => Course {
      ..@course,
      target: if @is_cooling() { min(@course.target, temperature) } else { temperature },
      reheat_to: @reheat_under_way(),
    }
    :reheat => {
      needed = @heat_needed()
      reheat_to = max(needed, @reheat_under_way() else needed)
      Course { ..@course, target: temperature, reheat_to }
    }
    :give_up(_) => Course { stage: @plan.cooling_stage, target: temperature, is_given_up: true }
    :cool_early => @course.cooling_from(@plan, temperature)
  }
}

// The course keeps a reheat until its stage ends, even once the heat is back.
fn Firing.reheat_under_way(self) -> Celsius? {
  if @course.reheat_to is some(top) and @temperature < top { top } else { none }
}

// Takes the reading, counts the outage's time, and puts the firing on its revised course.
fn Firing.record_outage(edit self, resumption: Resumption, temperature: Celsius) {
  proved require not @is_over()
  proved require resumption == @assess_outage(temperature, resumption.outage.away)

  Resumption { outage: facts, decision, revised, .. } = resumption
  @take_reading(temperature, facts.away.time)
  @time_away = facts.total_away
  if decision is :forgive {
    @time_forgiven += facts.away.time
    @hottest = temperature
  }

  @course = resumption.way_on()
  @events.push(Event { at: @age, temperature, what: :resumed(resumption) })
  if decision is :cut_soak_short {
    @events.push(Event { at: @age, temperature, what: :stage_ended(revised.stage, revised.soaked) })
  }
}

// How hot the stage had been, leaving out any heat above its own temperature.
spec fn heat_reached(was: Firing) -> Celsius {
  stage = was.plan.stages.get(was.course.stage) else return was.hottest
  if stage.temperature < was.hottest { stage.temperature } else { was.hottest }
}

// Says whether the kiln was last read below the schedule's temperature for forgiving, and this
// outage is known to fit in its time, along with all those that were forgiven before.
spec fn is_forgivable(was: Firing, away: Elapsed) -> Bool {
  was.plan.limits.forgiveness is some(line)
    and was.temperature < line.below
    and away.is_known
    and was.time_forgiven.micros() + away.time.micros() <= line.time.micros()
}

// Says whether the potter's limits say to give up after this outage.
spec fn is_beyond_saving(was: Firing, temperature: Celsius, away: Elapsed) -> Bool {
  limit = was.plan.limits.give_up_past
  is_too_long = not away.is_known or was.time_away + away.time > limit.time
  is_too_cold = temperature + limit.degrees < heat_reached(was)
  not was.is_cooling() and not is_forgivable(was, away) and (is_too_long or is_too_cold)
}

// Says whether this outage cost heat, isn't forgiven, and was past the potter's limits for
// just continuing.
spec fn needs_reheat(was: Firing, temperature: Celsius, away: Elapsed) -> Bool {
  limit = was.plan.limits.continue_within
  is_serious = away.time > limit.time or temperature + limit.degrees < heat_reached(was)
  not was.is_cooling()
    and not is_forgivable(was, away)
    and temperature < heat_reached(was)
    and is_serious
}

// With the accepted share of a cone, the final cooling takes the place of either of those.
spec fn has_to_cool_early(was: Firing, temperature: Celsius, away: Elapsed) -> Bool {
  has_enough(was)
    and (is_beyond_saving(was, temperature, away) or needs_reheat(was, temperature, away))
}

// A reheat wins back just the heat that was lost, or that an earlier one still owes if that's more,
// and ends with its stage. One that has done so doesn't slow a later climb.
spec fn reheats_what_is_owed(
  was: Firing,
  now: Firing,
  temperature: Celsius,
  away: Elapsed,
) -> Bool {
  owed = if was.course.reheat_to is some(top) and was.temperature < top { some(top) } else { none }
  if now.course.stage != was.course.stage {
    now.course.reheat_to is none
  } else if needs_reheat(was, temperature, away) {
    now.course.reheat_to == some(max(heat_reached(was), owed else 0))
  } else {
    now.course.reheat_to == owed
  }
}

// Forgiving never loses the firing or skips any of its heating, and never lets off a hot kiln.
spec fn is_unharmed_by_forgiving(was: Firing, now: Firing, temperature: Celsius) -> Bool {
  if now.time_forgiven > was.time_forgiven {
    was.temperature < 600
      and now.course.is_given_up == was.course.is_given_up
      and keeps_whole_ramps(was, now, temperature, skips_heating: false)
  }
}

// The account draws the revised schedule from this event, so it has to be the one that's followed.
spec fn records_the_outage(was: Firing, now: Firing, temperature: Celsius, away: Elapsed) -> Bool {
  some(:resumed(recorded)) = now.events.get(was.events.size)?.what else return false
  shown = recorded.way_on()
  now.course.target <= shown.target <= temperature
    and (was.is_cooling() or shown.target == now.course.target)
    and recorded.outage.heat_work == now.heat_work
    and (recorded.decision is :cool_early) == has_to_cool_early(was, temperature, away)
    and (recorded.decision is :forgive) == is_forgivable(was, away)
    and recorded.outage.away == away
    and recorded.outage.total_away == now.time_away
    and shown.is_given_up == now.course.is_given_up
    and shown.stage <= now.course.stage
    and (shown.stage > was.course.stage or not is_soak_out_of_time(was, away))
    and if shown.stage == now.course.stage { shown.reheat_to == now.course.reheat_to }
}

// The limit on time away only ends the soak that the outage came in. Any other has had its time,
// would need reheating, or is skipped for the cone.
spec fn ends_soaks_only_for_cause(
  was: Firing,
  now: Firing,
  temperature: Celsius,
  away: Elapsed,
) -> Bool {
  every stage in was.course.stage..now.course.stage {
    is_left_behind = stage < now.plan.cooling_stage or is_below_soak(now.plan, stage, temperature)
    was.course.may_leave_soak(now.plan, stage, temperature)
      or (stage == was.course.stage and is_soak_out_of_time(was, away))
      or (has_to_cool_early(was, temperature, away) and is_left_behind)
  }
}

// Says whether this outage came during a soak, isn't forgiven, and leaves the time away past the
// limit.
spec fn is_soak_out_of_time(was: Firing, away: Elapsed) -> Bool {
  was.plan.stages.get(was.course.stage)?.soak is not none
    and not is_forgivable(was, away)
    and was.time_away + away.time > was.plan.limits.give_up_past.time
}

spec fn is_below_soak(plan: Plan, at: Int, temperature: Celsius) -> Bool {
  plan.stages.get(at) is some(stage) and temperature < stage.temperature - plan.limits.tolerance
}
