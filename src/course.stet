// Where a firing is in its plan, and the way on from there. The runner and the schedule that's
// shown to the potter both take their ramps from `next_ramp`, so they can't disagree.
import ./plan { Limits, Plan }
import ./units { Celsius, Degrees, Rate, Span, reading_interval }

// Otherwise, restarts that come quickly enough would round every step down to nothing.
const least_cooling_step: Degrees = 0.001

pub data Course {
  stage: Size = 0,             // this is the number of stages once the firing is over
  soaked: Span = 0s,           // in this stage
  target: Celsius,             // the temperature that the kiln is asked for
  reheat_to: Celsius? = none,  // this stage heats gently below here
  is_given_up: Bool = false,
}

pub data Ramp { from: Celsius, to: Celsius, rate: Rate }

// One line of a schedule. A stage may take several.
pub data Step { stage: Size, from: Celsius, to: Celsius, pace: Pace }
pub type Pace = ramp(Rate) | soak(Span)

// Says whether the potter allows this rate at every temperature on the way up from `from` to `to`.
pub spec fn is_allowed(limits: Limits, from: Celsius, to: Celsius, rate: Rate) -> Bool {
  every temperature: Celsius {
    every band in limits.bands {
      if from <= temperature < to and band.low <= temperature < band.high { rate <= band.rate }
    }
  }
}

// Says whether the potter allows going from `from` to `to` in this time, at every temperature on
// the way up. A rate of 1 °C an hour is a thousandth of a degree in 3,600 ms.
pub spec fn is_allowed_rise(limits: Limits, from: Celsius, to: Celsius, time: Span) -> Bool {
  every temperature: Celsius {
    every band in limits.bands {
      if from <= temperature < to and band.low <= temperature < band.high {
        (to.units - from.units) * 3600 <= band.rate * time.ms()
      }
    }
  }
}

// Says whether the stage allows moving the target from `from` to where it is in this time. It's
// never faster than the stage's own rate, up or down, and a reheat is gentle. But the final cooling
// may always fall by 0.001 degrees.
pub spec fn Course.keeps_pace(self, plan: Plan, from: Celsius, time: Span) -> Bool {
  stage = plan.stages.get(@stage) else return true
  if @is_cooling(plan) and from - @target == 0.001 { return true }
  rise = (@target.units - from.units) * 3600
  is_reheating = @reheat_to is some(top) and from < top
  -stage.rate * time.ms() <= rise <= stage.rate * time.ms()
    and (if is_reheating { rise <= plan.limits.reheat_rate * time.ms() })
}

pub fn Course.is_over(self, plan: Plan) -> Bool { @stage >= plan.stages.size }

// This stays true once the firing is over.
pub fn Course.is_cooling(self, plan: Plan) -> Bool {
  // The other claims rest on this, so it's stated afresh: a fall has begun that no rise follows.
  spec stages = plan.stages
  claim result == any fall in 1..stages.size {
    fall <= @stage
      and stages[fall].temperature < stages[fall - 1].temperature
      and not any rise in fall..stages.size {
        stages[rise].temperature > stages[rise - 1].temperature
      }
  }

  @stage >= plan.cooling_stage
}

// Returns the next stretch toward the stage's temperature that can be taken at one rate. It has no
// length if the target is already there.
pub fn Course.next_ramp(self, plan: Plan) -> Ramp {
  require not @is_over(plan)
  claim result.from == @target and result.rate <= plan.stages[@stage].rate
  claim is_allowed(plan.limits, result.from, result.to, result.rate)
  claim if @is_cooling(plan) { result.to <= result.from }
  claim if @reheat_to is some(top) and result.from < min(top, result.to) {
    result.rate <= plan.limits.reheat_rate
  }

  // Only a reheat or a heating limit makes it slower than the stage's own rate.
  claim result.rate == plan.stages[@stage].rate
    or (@reheat_to is some(top) and result.to <= top and result.rate == plan.limits.reheat_rate)
    or is_at_a_limit(result, plan.limits)

  stage = plan.stages[@stage]
  goal = if @is_cooling(plan) { min(stage.temperature, @target) } else { stage.temperature }
  var wanted = Ramp { from: @target, to: goal, rate: stage.rate }
  if goal <= @target { return wanted }

  if @reheat_to is some(top) and @target < top and plan.limits.reheat_rate < stage.rate {
    wanted = Ramp { from: @target, to: min(top, goal), rate: plan.limits.reheat_rate }
  }

  within_limits(wanted, plan.limits)
}

// Says whether the whole ramp is inside a band, and as fast as that allows.
spec fn is_at_a_limit(ramp: Ramp, limits: Limits) -> Bool {
  any band in limits.bands {
    band.low <= ramp.from and ramp.to <= band.high and ramp.rate == band.rate
  }
}

// Slows a rising ramp to the limit where it starts, and ends it where that limit may change.
fn within_limits(wanted: Ramp, limits: Limits) -> Ramp {
  require wanted.from < wanted.to
  claim result.from == wanted.from < result.to <= wanted.to and result.rate <= wanted.rate
  claim is_allowed(limits, result.from, result.to, result.rate)
  claim result.rate == wanted.rate or is_at_a_limit(result, limits)

  var to = wanted.to, rate = wanted.rate
  for band in limits.bands {
    if band.rate >= wanted.rate or band.high <= wanted.from { continue }
    if band.low > wanted.from {
      to = min(to, band.low)
    } else {
      to = min(to, band.high)
      rate = min(rate, band.rate)
    }
  }

  Ramp { from: wanted.from, to, rate }
}

// Moves the target along its ramp, by as much as the time since the last reading allows. Nothing is
// ever caught up on, which the kiln would do at full power, even through a slow band. So a rise
// starts from the kiln if that has fallen behind, and a late reading counts as one that's on time.
// A fall waits for a kiln that's still too hot. `last_target` is the one from before this reading.
pub fn Course.steer(
  edit self,
  plan: Plan,
  last_target: Celsius,
  temperature: Celsius,
  elapsed: Span,
) {
  require not @is_over(plan)
  spec time = min(elapsed, reading_interval)
  claim is_allowed_rise(plan.limits, min(old @target, temperature), @target, time)
  claim @keeps_pace(plan, min(old @target, temperature), time)
  claim if @is_cooling(plan) { @target <= old @target }
  claim self == Course { ..old self, target: @target }

  @target = min(@target, temperature)
  Ramp { from, to, rate } = @next_ramp(plan)
  change = Degrees.units(rate * min(elapsed, reading_interval).ms() / 3600)
  if to > from {
    @target = min(from + change, to)
  } else if plan.limits.is_at(temperature, from) {
    has_to_move = @is_cooling(plan) and from == last_target
    fall = if has_to_move { max(change, least_cooling_step) } else { change }
    @target = max(from - fall, to)
  }
}

// Moves past each stage that's done, now that the kiln is at this temperature. In the final
// cooling it also brings the target down to the kiln, so that lost heat is never made up.
pub fn Course.pass_done_stages(edit self, plan: Plan, temperature: Celsius) {
  claim @stage >= old @stage and @target <= old @target and @is_given_up == old @is_given_up
  claim @soaked == if @stage == old @stage { old @soaked } else { 0s }
  claim @reheat_to == if @stage == old @stage { old @reheat_to } else { none }
  claim if @is_cooling(plan) and not (old self).is_over(plan) { @target <= temperature }
  claim @stage <= max(old @stage, plan.stages.size)
  claim @target == old @target or @target == temperature

  // Before the final cooling, it passes no soak that has time left, and no ramp that's unfinished.
  claim every stage in (old @stage)..min(@stage, plan.cooling_stage) {
    if plan.stages[stage].soak is some(length) {
      length <= if stage == old @stage { old @soaked } else { 0s }
    } else {
      old @target == plan.stages[stage].temperature
    }
  }

  claim every stage in (old @stage)..@stage { may_end_at(plan, stage, temperature) }
  claim every stage in (old @stage)..@stage { (old self).may_leave_soak(plan, stage, temperature) }

  while not @is_over(plan) {
    invariant @stage >= plan.cooling_stage or @target == old @target

    if @is_cooling(plan) { @target = min(@target, temperature) }
    if not @is_stage_done(plan, temperature) { return }
    self = @next_stage()
  }
}

pub fn Course.next_stage(self) -> Course {
  Course { ..self, stage: @stage + 1, soaked: 0s, reheat_to: none }
}

// Skips the rest of the heating, and its soaks.
pub fn Course.cooling_from(self, plan: Plan, temperature: Celsius) -> Course {
  Course { ..self, stage: plan.cooling_stage, soaked: 0s, target: temperature, reheat_to: none }
}

// A ramp can only end with the kiln within the tolerance of it, or below that in the final cooling.
pub spec fn may_end_at(plan: Plan, at: Int, temperature: Celsius) -> Bool {
  stage = plan.stages.get(at) else return false
  is_too_hot = temperature > stage.temperature + plan.limits.tolerance
  is_too_cold = temperature < stage.temperature - plan.limits.tolerance and at < plan.cooling_stage
  stage.soak is not none or not (is_too_hot or is_too_cold)
}

// A soak is left when it has had its time, the firing is given up, or it would need reheating.
pub spec fn Course.may_leave_soak(self, plan: Plan, at: Int, temperature: Celsius) -> Bool {
  stage = plan.stages.get(at) else return false
  is_too_cold = min(@target, temperature) < stage.temperature - plan.limits.tolerance
  @soak_owed(plan, at) <= 0s or @is_given_up or is_too_cold
}

fn Course.is_stage_done(self, plan: Plan, temperature: Celsius) -> Bool {
  require not @is_over(plan)

  stage = plan.stages[@stage]
  tolerance = plan.limits.tolerance
  match (stage.soak, @is_cooling(plan)) {
    (none, false) => @target == stage.temperature and plan.limits.is_at(temperature, @target)
    (some(length), false) => @soaked >= length
    (none, true) => @target <= stage.temperature and temperature <= stage.temperature + tolerance
    // Only reheating could finish a soak that the kiln has fallen below.
    (some(length), true) => {
      @soaked >= length or @target < stage.temperature - tolerance or @is_given_up
    }
  }
}

// Returns the rest of the firing, as it will go if the kiln keeps up.
pub fn Course.schedule(self, plan: Plan) -> List<Step> {
  // It starts at the target and has no jumps, so all of its heating is in its ramps.
  claim if result.first() is some(first) { first.from == @target }
  claim every at in 1..result.size { result[at].from == result[at - 1].to }
  claim every step in result {
    match step.pace {
      :ramp(rate) => is_allowed(plan.limits, step.from, step.to, rate)
      :soak(_) => step.to == step.from
    }
  }

  // It leaves out no soak time that's still owed before the final cooling.
  claim every stage in @stage..plan.cooling_stage {
    has_soak(result, stage, @soak_owed(plan, stage))
  }

  // A reheat that's under way is shown as gentle.
  claim every step in result {
    if step.stage == @stage and @reheat_to is some(top) and step.from < min(top, step.to) {
      step.pace is :ramp(rate) and rate <= plan.limits.reheat_rate
    }
  }

  claim every step in result {
    if @is_cooling(plan) or step.stage >= plan.cooling_stage { step.to <= step.from }
  }

  var ahead = self, steps = List<Step>()
  loop {
    invariant ahead.stage >= @stage and if ahead.stage == @stage { ahead.reheat_to == @reheat_to }
    invariant every stage in @stage..plan.cooling_stage {
      owed = @soak_owed(plan, stage)
      ahead.soak_owed(plan, stage) == owed or has_soak(steps, stage, owed)
    }

    ahead.pass_done_stages(plan, ahead.target)
    if ahead.is_over(plan) { return steps }

    Ramp { from, to, rate } = ahead.next_ramp(plan)
    if from == to and plan.stages[ahead.stage].soak is some(length) {
      steps.push(Step { stage: ahead.stage, from, to, pace: :soak(length - ahead.soaked) })
      ahead.soaked = length
    } else {
      steps.push(Step { stage: ahead.stage, from, to, pace: :ramp(rate) })
      ahead.target = to
    }
  }
}

pub spec fn Course.soak_owed(self, plan: Plan, stage: Int) -> Duration {
  length = plan.stages.get(stage)?.soak else 0s
  if stage < @stage { 0s } else if stage == @stage { length - @soaked } else { length }
}

spec fn has_soak(steps: [Step], stage: Int, owed: Duration) -> Bool {
  owed <= 0s or any step in steps {
    step.stage == stage and step.pace is :soak(time) and time == owed
  }
}

pub fn Step.length(self) -> Span {
  match @pace {
    :ramp(rate) => 1h * (@to - @from).abs().units / (rate * 1000)
    :soak(length) => length
  }
}
