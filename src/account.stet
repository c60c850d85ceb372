// Puts schedules and firings into words for the potter.
import ./cone { Cone, full_work, percent }
import ./course { Course, Step }
import ./firing { Event, Firing, Resumption }
import ./forecast { Forecast }
import ./outage { Decision, Outage, Reason }
import ./plan { Allowance, Plan }
import ./units { Celsius, Span, degrees_text, time_text }

// Returns an entry for each event, and then how things stand.
pub fn whole(firing: Firing) -> Text { entries(firing.events, firing.plan) + summary(firing) }

// Each entry begins with the time since the start, and the kiln's temperature.
pub fn entries(events: [Event], plan: Plan) -> Text {
  var text = ""
  for event in events {
    minutes = event.at / 1m
    time = "{minutes / 60}:{(minutes % 60).zero_pad(2)}".pad_start(6)
    margin = "{time} {degrees_text(event.temperature).pad_start(7)} °C  "
    for at, line in event_lines(event, plan) {
      text.add("{if at == 0 { margin } else { " ".repeat(margin.char_count()) }}{line}\n")
    }
  }

  text
}

pub fn summary(firing: Firing) -> Text {
  outages = firing.events.count(event => event.what is :resumed(_))
  age = time_text(firing.age)
  state = match firing.ending() {
    none => {
      place = place_text(firing.course, firing.plan)
      "Unfinished after {age}, at {degrees_text(firing.temperature)} °C in {place}."
    }
    some(:fired) if firing.plan.aim is not none => "Fired in {age}."
    some(:fired) => "Fired, with every soak held in full, in {age}."
    some(:soak_cut_short) => "Fired in {age}, but a soak in the final cooling was cut short."
    some(:underfired) => "Underfired, and cooled after {age}."
    some(:given_up) => "Given up, and cooled after {age}."
  }

  var text = "\n{state}\n"
  if firing.plan.aim is some(aim) { text.add("{heat_work_line(firing.heat_work, aim.cone)}\n") }
  if outages > 0 { text.add("{outages_line(outages, firing)}\n") }
  text
}

// This gives the length of all the outages, while `Firing.time_away` leaves out the forgiven ones.
fn outages_line(count: Int, firing: Firing) -> Text {
  total_length = time_text(firing.time_away + firing.time_forgiven)
  outages = "{count.with_noun("outage", "outages")}, with {total_length} away"
  if not firing.events.any(event => event.what.forgives()) { return "{outages}." }
  "{outages}, of which {time_text(firing.time_forgiven)} is forgiven."
}

fn heat_work_line(heat_work: Span, cone: Cone) -> Text {
  "Heat work: {share_text(heat_work, cone)}."
}

fn share_text(heat_work: Span, cone: Cone) -> Text { "{percent(heat_work)}% of cone {cone.number}" }

fn event_lines(event: Event, plan: Plan) -> List<Text> {
  match event.what {
    :started => {
      ["Started. The schedule:"] + schedule_in_entry(Course { target: event.temperature }, plan, 0s)
    }
    :stage_ended(stage, soaked) => [stage_end_text(stage, soaked, event.temperature, plan)]
    :resumed(resumption) => resumption_lines(resumption, plan)
    :cone_down(last_course, revised) => {
      news = "Cone {cone_of(plan).number} is down, in {place_text(last_course, plan)}."
      [news] + schedule_in_entry(revised, plan, full_work)
    }
  }
}

fn cone_of(plan: Plan) -> Cone {
  plan.aim?.cone else panic("only a firing with a cone has an event about one")
}

fn stage_end_text(stage: Size, soaked: Span, reading: Celsius, plan: Plan) -> Text {
  name = "Stage {stage + 1}"
  temperature = degrees_text(plan.stages[stage].temperature)
  length = plan.stages[stage].soak else {
    if plan.limits.is_at(reading, plan.stages[stage].temperature) {
      return "{name} ended: the ramp to {temperature} °C."
    }

    return "{name} was overtaken: the kiln was already below {temperature} °C."
  }

  verb = if soaked < length { "was cut short" } else { "ended" }
  "{name} {verb}: soaked {time_text(soaked)} of {time_text(length)} at {temperature} °C."
}

fn resumption_lines(resumption: Resumption, plan: Plan) -> List<Text> {
  Resumption { last_temperature, last_course, outage, decision, .. } = resumption
  away = "{if outage.away.is_known { "" } else { "at least " }}{time_text(outage.away.time)}"
  var lines: List<Text> = [
    "OUTAGE: no readings for {away}.",
    "It was at {degrees_text(last_temperature)} °C, in {place_text(last_course, plan)}.",
  ]
  if plan.aim is some(aim) and not outage.was_cooling {
    lines.push(heat_work_line(outage.heat_work, aim.cone))
  }

  lines.push(verdict_line(decision, outage, plan))
  lines + schedule_in_entry(resumption.way_on(), plan, outage.heat_work)
}

// Says what was decided after an outage, and why.
fn verdict_line(decision: Decision, outage: Outage, plan: Plan) -> Text {
  lost = "{degrees_text(outage.heat_lost)} degrees"
  match decision {
    :carry_on => if outage.heat_lost > 0 {
      "Continuing: it lost {lost}, which is slight."
    } else {
      "Continuing: it lost no heat that it needs."
    }
    :reheat => "Reheating gently: it lost {lost}."
    :keep_cooling => "Cooling on from here: the final cooling had begun."
    :cut_soak_short => {
      "Cutting the soak short: {reason_text(:too_long, outage, plan.limits.give_up_past)}."
    }
    :give_up(reason) => "Giving up: {reason_text(reason, outage, plan.limits.give_up_past)}."
    :cool_early => "Cooling from here: {share_text(outage.heat_work, cone_of(plan))} is enough."
    :forgive => {
      forgiveness = plan.limits.forgiveness else panic("only a schedule that says so forgives")
      reason = "an outage below {degrees_text(forgiveness.below)} °C is forgiven"
      if outage.was_cooling {
        "Cooling on from here: {reason}, but the final cooling had begun."
      } else {
        "Continuing: {reason}."
      }
    }
  }
}

fn reason_text(reason: Reason, outage: Outage, limit: Allowance) -> Text {
  match reason {
    :too_cold => {
      lost = degrees_text(outage.heat_lost)
      "it lost {lost} degrees, and the limit is {degrees_text(limit.degrees)}"
    }
    :too_long => {
      total = time_text(outage.total_away)
      "the time away comes to {total}, and the limit is {time_text(limit.time)}"
    }
    :time_unknown => "the clock has gone back, so the time away isn't known"
  }
}

fn place_text(course: Course, plan: Plan) -> Text {
  name = "stage {course.stage + 1}"
  length = plan.stages[course.stage].soak else return name
  "{name} with {time_text(course.soaked)} of {time_text(length)} soaked"
}

// Returns a schedule with its forecast, indented to go at the end of an entry.
fn schedule_in_entry(course: Course, plan: Plan, heat_work: Span) -> List<Text> {
  schedule_with_forecast(course, plan, heat_work).map(line => "  {line}")
}

// Returns the lines of the schedule from here on, and then when any cone is due.
pub fn schedule_with_forecast(course: Course, plan: Plan, heat_work: Span) -> List<Text> {
  steps = course.schedule(plan)
  if steps.is_empty() { return [] }
  lines = schedule_lines(steps)
  aim = plan.aim else return lines
  if course.is_cooling(plan) { return lines }

  outlook = match Forecast.of(steps, plan, aim.cone, heat_work) {
    :due(stage, after) => "is due in stage {stage + 1}, after about {time_text(after.round_up(1m))}"
    :falls_short(most) => "only gets to {percent(most)}%"
  }

  lines + ["cone {aim.cone.number} {outlook}"]
}

// Returns a line for each step, and one for the time that they take.
pub fn schedule_lines(steps: [Step]) -> List<Text> {
  var lines = List<Text>(), total: Span = 0s
  for step in steps {
    lines.push("stage {step.stage + 1}: {step_text(step)}")
    total += step.length()
  }

  lines + ["about {time_text(total.round_up(1m))} in all"]
}

fn step_text(step: Step) -> Text {
  from = degrees_text(step.from)
  match step.pace {
    :ramp(rate) => {
      verb = if step.to > step.from { "heat" } else { "cool" }
      "{verb} from {from} to {degrees_text(step.to)} °C at {rate}/h"
    }
    :soak(length) => "soak at {from} °C for {time_text(length)}"
  }
}
