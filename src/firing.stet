// A firing's progress, and what each reading of the kiln does to it. Nothing here touches the
// clock or the disk, and all times are the kiln's.
part history, resuming

import json { Json }
import ./cone { full_work }
import ./course { Course, is_allowed_rise, may_end_at }
import ./outage { Decision, Outage, is_forgiven }
import ./plan { Plan }
import ./stamp { Elapsed }
import ./units { Celsius, Span, longest_gap, reading_interval }

pub data Event { at: Span, temperature: Celsius, what: Happening }

pub type Happening =
  | started
  | stage_ended(stage: Size, soaked: Span)
  | resumed(Resumption)
  | cone_down(last_course: Course, revised: Course)

pub data Resumption {
  last_temperature: Celsius,
  last_course: Course,
  outage: Outage,
  decision: Decision,
  revised: Course,
}

// Returns the course that the revised schedule starts from. A soak that's cut short is left out
// here, and not in `revised`, since the event for its end is still to come.
pub fn Resumption.way_on(self) -> Course {
  if @decision is :cut_soak_short { @revised.next_stage() } else { @revised }
}

pub type Ending = fired | soak_cut_short | underfired | given_up

pub type Firing {
  pub readonly plan: Plan,
  pub readonly course: Course,
  pub readonly temperature: Celsius,  // at the last reading
  pub readonly age: Span,             // at the last reading
  pub readonly events: List<Event>,
  pub readonly time_away: Span = 0s,  // in the outages that weren't forgiven
  pub readonly heat_work: Span = 0s,  // toward the plan's cone, if it has one
  pub readonly time_forgiven: Span = 0s,
  // Outages are measured from the stage's hottest reading, so a run of small losses adds up. One
  // that's forgiven starts it afresh.
  hottest: Celsius,
}
  // These are tested as a saved firing is read, so a damaged one is refused there.
  claim every event in @events { event.what.names_stage_below(@plan.stages.size) }
  claim @events.size > 0 and @events[0].what is :started
  claim every at in 1..@events.size { @events[at].follows(@events[at - 1], @plan) }
  claim @events.last() is some(latest) and latest.leads_to(@course.stage, @course.soaked, 0s, @age)
  claim @course.is_given_up == @events.any(event => event.what.gives_up())
  claim @time_away == total_away(@events)
  claim @time_forgiven.micros() == @events.sum(event => event.what.time_forgiven().micros())
  claim @time_forgiven <= (@plan.limits.forgiveness?.time else 0s)
  claim @temperature <= @hottest
  claim @heat_work < full_work or @course.stage >= @plan.cooling_stage
  claim every event in @events { event.what.least_heat_work() <= @heat_work }

pub Firing is Json

fn Happening.names_stage_below(self, count: Size) -> Bool {
  match self {
    :started => true
    :stage_ended(stage, _) => stage < count
    :resumed(resumption) => resumption.last_course.stage < count
    :cone_down(last_course, _) => last_course.stage < count
  }
}

pub fn Firing.start(plan: Plan, temperature: Celsius) -> Firing {
  claim result.course == Course { stage: 0, soaked: 0s, target: temperature }
  claim result.plan == plan and result.time_away == 0s and result.hottest == temperature
  claim result.heat_work == 0s and result.time_forgiven == 0s

  events: List<Event> = [Event { at: 0s, temperature, what: :started }]
  Firing {
    plan,
    course: Course { target: temperature },
    temperature,
    age: 0s,
    events,
    hottest: temperature,
  }
}

pub fn Firing.is_over(self) -> Bool { @course.is_over(@plan) }
pub fn Firing.is_cooling(self) -> Bool { @course.is_cooling(@plan) }

// Returns none until the firing is over.
pub fn Firing.ending(self) -> Ending? {
  claim (result is none) == (@course.stage < @plan.stages.size)
  claim (result == :given_up) == (@is_over() and @course.is_given_up)

  claim (result == :underfired)
    == (@is_over() and not @course.is_given_up and @plan.aim is not none and not has_enough(self))

  // No firing is called fired unless it recorded each of its soaks as held in full. A cone takes
  // the place of those before the final cooling.
  claim if result == :fired {
    every at, stage in @plan.stages {
      if stage.soak is some(length) and (at >= @plan.cooling_stage or not has_enough(self)) {
        any event in @events {
          event.what is :stage_ended(ended, soaked) and ended == at and soaked >= length
        }
      }
    }
  }

  if not @is_over() { return none }
  if @course.is_given_up { return :given_up }
  if @plan.aim is some(aim) and not aim.accepts(@heat_work) { return :underfired }
  proof every_stage_ended(self, @events.size - 1, @course.stage)
  is_cut_short = @events.any(event => {
    event.what is :stage_ended(stage, soaked)
      and @plan.stages[stage].soak is some(length)
      and soaked < length
  })

  if is_cut_short { :soak_cut_short } else { :fired }
}

// Takes a reading that came `elapsed` after the last one, with no outage between them.
pub fn Firing.follow(edit self, temperature: Celsius, elapsed: Span) {
  require not @is_over()
  proved require elapsed <= longest_gap
  spec was = old self
  spec earned = was.course.soaked + soak_earned(was, temperature, elapsed)
  spec counted = was.heat_work + work_earned(was, temperature, elapsed)
  spec cone_falls = not was.is_cooling() and counted >= 26m

  claim @heat_work == counted
  claim cone_falls == (@events.get(was.events.size)?.what is some(:cone_down(_, _)))
  claim if @events.get(was.events.size)?.what is some(:cone_down(last_course, revised)) {
    last_course.stage == was.course.stage
      and last_course.soaked == earned
      and revised.stage == @plan.cooling_stage
      and revised.target == temperature
      and revised.is_given_up == @course.is_given_up
  }

  // Tiles that have had their heat work are never heated further.
  claim if @heat_work >= 26m { @is_cooling() and @course.target <= temperature }

  claim @course.soaked == if @course.stage == was.course.stage { earned } else { 0s }
  claim @course.soaked <= was.course.soaked + 30s
  claim records_soak_time(was, self, earned)
  claim cone_falls or keeps_whole_soaks(was, self, earned)
  claim keeps_whole_ramps(was, self, temperature, skips_heating: cone_falls)
  claim cone_falls or leaves_no_climb(was, self, was.course.target, temperature)

  // The target doesn't rise too fast, and nor does the kiln have to, to reach it by the next
  // reading. That may be on time even if this one was late. A cone starts the cooling from the
  // kiln.
  spec last_target = if cone_falls { temperature } else { was.course.target }
  spec time = min(elapsed, reading_interval)
  claim is_allowed_rise(@plan.limits, last_target, @course.target, time)
  claim is_allowed_rise(@plan.limits, temperature, @course.target, time)
  claim @course.keeps_pace(@plan, min(last_target, temperature), time)
  claim @course.reheat_to
    == if @course.stage == was.course.stage { was.course.reheat_to } else { none }

  claim is_never_reheated(was, self, temperature)
  claim keeps_cooling(was, self, temperature, elapsed)
  claim has_taken_reading(was, self, temperature, forgiven: false)
  claim @time_away == was.time_away and @course.is_given_up == was.course.is_given_up
  claim @time_forgiven == was.time_forgiven

  stage = @plan.stages[@course.stage]
  asked_for = @course.target
  was_there = @plan.limits.is_at(@temperature, stage.temperature)
  is_there = @plan.limits.is_at(temperature, stage.temperature)

  // A soak in the final cooling is held wherever the kiln is, since it's never climbed back to.
  is_holding = @is_cooling() or asked_for == stage.temperature
  heat_work = @heat_work + @work_in_reading(temperature, elapsed)
  @take_reading(temperature, elapsed)
  if stage.soak is not none and is_holding and was_there and is_there {
    @course.soaked += min(elapsed, reading_interval)
  }

  // This comes before any stage can end, since the cone takes the place of that.
  if heat_work >= full_work and not @is_cooling() {
    revised = @course.cooling_from(@plan, temperature)
    @events.push(Event { at: @age, temperature, what: :cone_down(@course, revised) })
    @course = revised
  }

  @heat_work = heat_work
  @pass_done_stages()
  if not @is_over() { @course.steer(@plan, asked_for, temperature, elapsed) }
}

fn Firing.work_in_reading(self, temperature: Celsius, elapsed: Span) -> Span {
  aim = @plan.aim else return 0s
  if @is_cooling() { return 0s }
  aim.cone.work(min(@temperature, temperature), min(elapsed, reading_interval))
}

fn Firing.take_reading(edit self, temperature: Celsius, elapsed: Span) {
  @age += elapsed
  @temperature = temperature
  @hottest = max(@hottest, temperature)
}

fn Firing.pass_done_stages(edit self) {
  before = @course
  @course.pass_done_stages(@plan, @temperature)
  if @course.stage != before.stage { @hottest = @temperature }
  for stage in before.stage..@course.stage {
    soaked: Span = if stage == before.stage { before.soaked } else { 0s }
    @events.push(Event { at: @age, temperature: @temperature, what: :stage_ended(stage, soaked) })
  }
}

// Only for a firing that's read from version 1 of firing.json, which kept its hottest reading
// through a forgiven outage. If this stage had one, that reading is worked out again from the
// events. Between two of those the kiln only goes one way, so it was hottest at one end.
pub fn Firing.upgrade_from_version_1(edit self) {
  claim self == Firing { ..old self, hottest: @hottest }

  var hottest = @temperature
  for event in reverse @events {
    :resumed(resumption) = event.what else return
    if resumption.last_course.stage != @course.stage { return }
    hottest = max(hottest, event.temperature)
    if resumption.decision is :forgive {
      @hottest = hottest
      return
    }

    hottest = max(hottest, resumption.last_temperature)
  }
}

// The time between two readings counts toward a soak only if both were at its temperature, and
// only up to 30 s. Before the final cooling, that has to have been the target between them too.
spec fn soak_earned(was: Firing, temperature: Celsius, elapsed: Span) -> Duration {
  stage = was.plan.stages.get(was.course.stage) else return 0s
  low = stage.temperature - was.plan.limits.tolerance
  high = stage.temperature + was.plan.limits.tolerance
  is_held = low <= was.temperature <= high and low <= temperature <= high
  is_asked_for = was.is_cooling() or was.course.target == stage.temperature
  if stage.soak is not none and is_held and is_asked_for { min(elapsed, 30s) } else { 0s }
}

// Before the final cooling, each soak that has ended had earned its whole time.
spec fn keeps_whole_soaks(was: Firing, now: Firing, earned: Duration) -> Bool {
  every stage in was.course.stage..min(now.course.stage, now.plan.cooling_stage) {
    if now.plan.stages[stage].soak is some(length) {
      length <= if stage == was.course.stage { earned } else { 0s }
    }
  }
}

// Nothing but a skip to the final cooling ends a ramp short of its temperature.
spec fn keeps_whole_ramps(
  was: Firing,
  now: Firing,
  temperature: Celsius,
  skips_heating: Bool,
) -> Bool {
  every stage in was.course.stage..now.course.stage {
    may_end_at(now.plan, stage, temperature) or (skips_heating and stage < now.plan.cooling_stage)
  }
}

// Before the final cooling, a ramp, or a soak that had time left, only ends once the kiln has been
// asked for its temperature, and is there. So no later stage takes over a climb at its own rate.
spec fn leaves_no_climb(was: Firing, now: Firing, target: Celsius, temperature: Celsius) -> Bool {
  every at in was.course.stage..min(now.course.stage, was.plan.cooling_stage) {
    stage = was.plan.stages[at]
    if stage.soak is none or was.course.soak_owed(was.plan, at) > 0s {
      target == stage.temperature and was.plan.limits.is_at(temperature, stage.temperature)
    }
  }
}

// A reading earns up to 30 s at the cooler of it and the last one, until the final cooling.
spec fn work_earned(was: Firing, temperature: Celsius, elapsed: Span) -> Duration {
  aim = was.plan.aim else return 0s
  cooler = if temperature < was.temperature { temperature } else { was.temperature }
  if was.is_cooling() { 0s } else { aim.cone.work(cooler, min(elapsed, 30s)) }
}

// Says whether the firing has a cone, and at least the accepted share of its 26 minutes.
spec fn has_enough(firing: Firing) -> Bool {
  firing.plan.aim is some(aim) and firing.heat_work.micros() * 100 >= aim.accepted * (26m).micros()
}

// Past events stay as they were, and a stage that ends is recorded with the soak time that it
// earned.
spec fn records_soak_time(was: Firing, now: Firing, earned: Duration) -> Bool {
  now.events.size >= was.events.size and every at, event in now.events {
    if at < was.events.size {
      event == was.events[at]
    } else if event.what is :stage_ended(stage, soaked) {
      soaked == if stage == was.course.stage { earned } else { 0s }
    }
  }
}

// The final cooling has no way back, and its target is never above the kiln or the last target.
spec fn is_never_reheated(was: Firing, now: Firing, temperature: Celsius) -> Bool {
  now.plan == was.plan
    and (if was.is_cooling() { now.is_cooling() and now.course.target <= was.course.target })
    and (if now.is_cooling() { now.course.target <= temperature })
}

// In the final cooling, every reading takes a kiln that has kept up further down its ramp, whatever
// came before that reading, and however soon. So nothing can hold the tiles at their peak.
spec fn keeps_cooling(was: Firing, now: Firing, temperature: Celsius, elapsed: Span) -> Bool {
  stage = now.plan.stages.get(now.course.stage) else return true
  has_kept_up = temperature <= was.course.target + was.plan.limits.tolerance
  fall = stage.rate * min(elapsed, reading_interval).ms() / 3600
  if was.is_cooling() and has_kept_up {
    now.course.target.units <= max(was.course.target.units - fall, stage.temperature.units)
      and (now.course.target < was.course.target or now.course.target <= stage.temperature)
  }
}

// The firing remembers the reading, and the hottest one since its stage began or an outage was
// forgiven. The final cooling has no use for that.
spec fn has_taken_reading(was: Firing, now: Firing, temperature: Celsius, forgiven: Bool) -> Bool {
  starts_afresh = forgiven or now.course.stage != was.course.stage
  hottest = if starts_afresh { temperature } else { max(was.hottest, temperature) }
  now.temperature == temperature and (now.is_cooling() or now.hottest == hottest)
}
