// What makes a firing's events a possible history. Every firing is proved to keep to this, so a
// saved one that doesn't has been damaged.
part of firing

// Says whether this event can come straight after the earlier one.
fn Event.follows(self, earlier: Event, plan: Plan) -> Bool {
  match @what {
    :started => false
    :stage_ended(stage, soaked) => {
      length = plan.stages.get(stage)?.soak else 0s
      earlier.leads_to(stage, soaked, 0s, @at) and (stage >= plan.cooling_stage or soaked >= length)
    }
    :resumed(Resumption { last_temperature, last_course, outage, decision, revised }) => {
      is_revision = if decision is :give_up(_) | :cool_early {
        skips_to_cooling(last_course, revised, plan)
      } else {
        revised.stage == last_course.stage and revised.soaked == last_course.soaked
      }

      is_within_line = is_forgiven(outage.away, last_temperature, forgiven: 0s, plan.limits)
      is_revision
        and (decision is not :forgive or is_within_line)
        and (decision is not :cool_early or plan.aim is some(aim) and aim.accepts(outage.heat_work))
        and (outage.heat_work < full_work or last_course.stage >= plan.cooling_stage)
        and earlier.leads_to(last_course.stage, last_course.soaked, outage.away.time, @at)
    }
    :cone_down(last_course, revised) => {
      plan.aim is not none
        and skips_to_cooling(last_course, revised, plan)
        and earlier.leads_to(last_course.stage, last_course.soaked, 0s, @at)
    }
  }
}

fn skips_to_cooling(last_course: Course, revised: Course, plan: Plan) -> Bool {
  last_course.stage < revised.stage == plan.cooling_stage and revised.soaked == 0s
}

// Says whether the firing can stand here at the time `at`, with no event since this one. It's in
// the same stage, and has gained no more soak time than has passed, leaving out the time away.
fn Event.leads_to(self, stage: Size, soaked: Span, away: Span, at: Span) -> Bool {
  gained = soaked - @what.soaked_after()
  @what.is_followed_by(stage) and gained >= 0s and @at + gained + away <= at
}

// Says whether this leaves the firing in the given stage.
fn Happening.is_followed_by(self, stage: Size) -> Bool {
  match self {
    :started => stage == 0
    :stage_ended(ended, _) => stage - 1 == ended
    :resumed(resumption) => stage == resumption.revised.stage
    :cone_down(_, revised) => stage == revised.stage
  }
}

fn Happening.soaked_after(self) -> Span {
  if self is :resumed(resumption) { resumption.revised.soaked } else { 0s }
}

// Returns the heat work that the firing must have had by this event.
fn Happening.least_heat_work(self) -> Span {
  match self {
    :started | :stage_ended(_, _) => 0s
    :resumed(resumption) => resumption.outage.heat_work
    :cone_down(_, _) => full_work
  }
}

fn Happening.gives_up(self) -> Bool {
  self is :resumed(resumption) and resumption.decision is :give_up(_)
}

pub fn Happening.forgives(self) -> Bool {
  self is :resumed(resumption) and resumption.decision is :forgive
}

fn Happening.time_forgiven(self) -> Span {
  if self is :resumed(resumption) and @forgives() { resumption.outage.away.time } else { 0s }
}

// Returns the total that the latest outage recorded.
fn total_away(events: [Event]) -> Span {
  latest = events.last_where(event => event.what is :resumed(_))
  if latest?.what is some(:resumed(resumption)) { resumption.outage.total_away } else { 0s }
}

// Only giving up or a cone skips a stage, so otherwise each one that has been passed has its event.
proof fn every_stage_ended(firing: Firing, latest: Size, reached: Size) {
  require not firing.course.is_given_up and latest < firing.events.size
  require firing.events[latest].what.is_followed_by(reached)
  claim every stage in 0..reached {
    (stage < firing.plan.cooling_stage and firing.plan.aim is not none)
      or any event in firing.events { event.what is :stage_ended(ended, _) and ended == stage }
  }

  match firing.events[latest].what {
    :started => {}
    :stage_ended(stage, _) => every_stage_ended(firing, latest - 1, stage)
    :resumed(resumption) => if resumption.decision is not :cool_early {
      every_stage_ended(firing, latest - 1, reached)
    }
    :cone_down(_, _) => {}
  }
}
