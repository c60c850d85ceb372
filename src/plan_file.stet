// Reads the potter's schedule file. README.md describes its lines.
import time
import ./cone { Aim, Cone, Share, percent }
import ./course { Course, is_allowed }
import ./forecast { Forecast }
import ./plan {
  Allowance, Band, Forgiveness, Limits, Plan, Stage, are_stages_sound, highest_forgiving,
  highest_stage, highest_temperature, lowest_forgiving, lowest_stage,
}
import ./units { Celsius, Rate, Span }

// `line` is none for a mistake in the file as a whole.
pub data Mistake { line: Int?, problem: Text }

Mistake is Shown {
  fn text(self) -> Text {
    if @line is some(number) { "line {number}: {@problem}" } else { @problem }
  }
}

data BadLine { problem: Text }

// What the file has said so far.
type Draft {
  stages: List<Stage> = [],
  stage_lines: List<Int> = [],
  bands: List<Band> = [],
  overall_rate: Rate? = none,
  tolerance: Celsius? = none,
  continue_within: Allowance? = none,
  reheat_rate: Rate? = none,
  give_up_past: Allowance? = none,
  forgiveness: Forgiveness? = none,
  aim: Aim? = none,
}
  claim are_stages_sound(@stages)

pub fn parse(text: Str) -> Plan {
  claim if succeeds { keeps_limits(result.stages, result.limits) }

  // With a cone, nothing falls before the final cooling.
  claim if succeeds and result.aim is not none {
    every at in 1..result.cooling_stage {
      result.stages[at].temperature >= result.stages[at - 1].temperature
    }
  }

  var draft = Draft {}
  for index, line in text.trim_prefix("\u{feff}").lines() {
    draft.add(line.cut('#').0.words().list(), index + 1) catch BadLine { problem } {
      fail Mistake { line: index + 1, problem }
    }
  }

  limits = draft.limits()
  draft.check_ramps(limits)
  plan = Plan.of(draft.stages, limits, draft.aim) else fail Mistake {
    line: none,
    problem: "the last ramp has to cool the kiln, as in 'ramp to 80 at 100/h'",
  }

  if plan.aim is some(aim) {
    draft.check_no_dips(plan)
    check_forecast(plan, aim)
  }

  plan
}

fn Draft.add(edit self, words: [Str], line: Int) {
  match words {
    [] => {}
    ["ramp", "to", to, "at", rate] => {
      temperature = parse_degrees(to, lowest_stage, highest_stage)
      if @stages.last()?.temperature == temperature {
        fail BadLine { problem: "the kiln is already at {to} °C. To hold it there, use 'soak'" }
      }

      @add_stage(Stage { temperature, rate: parse_rate(rate) }, line)
    }
    ["soak", length] => {
      previous = @stages.last() else fail BadLine { problem: "a soak has to come after a ramp" }
      @add_stage(Stage { ..previous, soak: parse_time(length) }, line)
    }
    ["heat", "at", "most", rate] => set_once(edit @overall_rate, parse_rate(rate))
    ["heat", "at", "most", rate, "from", from, "to", to] => {
      low = parse_degrees(from, 0, highest_temperature)
      high = parse_degrees(to, 0, highest_temperature)
      if low >= high {
        fail BadLine { problem: "the lower temperature has to come first" }
      }

      @bands.push(Band { low, high, rate: parse_rate(rate) })
    }
    ["tolerance", degrees, "degrees"] => {
      set_once(edit @tolerance, parse_degrees(degrees, 1, highest_temperature))
    }
    ["continue", "within", degrees, "degrees", "and", length] => {
      set_once(edit @continue_within, parse_allowance(degrees, length))
    }
    ["reheat", "at", rate] => set_once(edit @reheat_rate, parse_rate(rate))
    ["give", "up", "past", degrees, "degrees", "or", length] => {
      set_once(edit @give_up_past, parse_allowance(degrees, length))
    }
    ["forgive", "outages", "below", degrees, "for", length] => {
      below = parse_degrees(degrees, lowest_forgiving, highest_forgiving)
      set_once(edit @forgiveness, Forgiveness { below, time: parse_time(length) })
    }
    ["fire", "to", "cone", number, "and", "accept", share] => {
      if @aim is not none { fail BadLine { problem: "the cone has already been given" } }
      @aim = Aim { cone: parse_cone(number), accepted: parse_share(share) }
    }
    [first, ..] => fail BadLine { problem: "expected {example_of(first)}" }
  }
}

fn Draft.add_stage(edit self, stage: Stage, line: Int) {
  proved require stage.can_follow(@stages.last())

  @stages.push(stage)
  @stage_lines.push(line)
}

// No limit has a default, since only the potter knows what the tiles can take.
fn Draft.limits(self) -> Limits {
  rate = @overall_rate else fail missing("heat")
  Limits {
    bands: @bands + [Band { low: 0, high: highest_temperature, rate }],
    tolerance: @tolerance else fail missing("tolerance"),
    continue_within: @continue_within else fail missing("continue"),
    reheat_rate: @reheat_rate else fail missing("reheat"),
    give_up_past: @give_up_past else fail missing("give"),
    forgiveness: @forgiveness,
  }
}

// A ramp that breaks the potter's own limits is probably a slip, so it's refused and not slowed.
fn Draft.check_ramps(self, limits: Limits) {
  claim succeeds == keeps_limits(@stages, limits)

  for at, stage in @stages {
    from: Celsius = if at == 0 { units.room } else { @stages[at - 1].temperature }
    crossed = limits.bands.filter(band => band.is_crossed(from, stage.temperature))
    if crossed.min_by(band => band.rate) is some(slowest) and slowest.rate < stage.rate {
      // A ramp that crosses a band has a temperature in it, which the claim needs pointing out.
      proof is_too_fast(limits, from, stage, slowest, max(from, slowest.low))
      where_it_begins = units.degrees_text(max(from, slowest.low))
      fail Mistake {
        line: @stage_lines[at],
        problem: "{stage.rate}/h is over the limit of {slowest.rate}/h at {where_it_begins} °C",
      }
    }
  }
}

// A cone skips to the final cooling, so it would skip any fall that comes before that.
fn Draft.check_no_dips(self, plan: Plan) {
  for at in 1..plan.cooling_stage {
    if plan.stages[at].temperature < plan.stages[at - 1].temperature {
      fail Mistake {
        line: @stage_lines[at],
        problem: "a cone forbids a falling ramp before the final cooling",
      }
    }
  }
}

fn check_forecast(plan: Plan, aim: Aim) {
  steps = Course { target: units.room }.schedule(plan)
  if Forecast.of(steps, plan, aim.cone, 0s) is :falls_short(most) and not aim.accepts(most) {
    reached = "cone {aim.cone.number} only gets to {percent(most)}%"
    fail Mistake { line: none, problem: "{reached}, which is below the accepted share" }
  }
}

// Says whether the potter allows each stage's rate, all the way up from the stage before it.
spec fn keeps_limits(stages: [Stage], limits: Limits) -> Bool {
  every at, stage in stages {
    from: Celsius = if at == 0 { units.room } else { stages[at - 1].temperature }
    is_allowed(limits, from, stage.temperature, stage.rate)
  }
}

proof fn is_too_fast(limits: Limits, from: Celsius, stage: Stage, band: Band, at: Celsius) {
  require limits.bands.has(band) and band.rate < stage.rate
  require from <= at < stage.temperature and band.low <= at < band.high
  claim not is_allowed(limits, from, stage.temperature, stage.rate)
}

table example_of(first_word: Str) -> Str {
  "ramp"      => "a line like 'ramp to 600 at 150/h'"
  "soak"      => "a line like 'soak 1h30m'"
  "heat"      => "a line like 'heat at most 150/h', which may also say 'from 540 to 600'"
  "tolerance" => "a line like 'tolerance 5 degrees'"
  "continue"  => "a line like 'continue within 15 degrees and 10m'"
  "reheat"    => "a line like 'reheat at 60/h'"
  "give"      => "a line like 'give up past 300 degrees or 3h'"
  "fire"      => "a line like 'fire to cone 6 and accept 90%'"
  "forgive"   => "a line like 'forgive outages below 200 for 12h'"
  else        => "ramp, soak, heat, tolerance, continue, reheat, give up, fire or forgive"
}

fn missing(first_word: Str) -> Mistake {
  Mistake { line: none, problem: "a limit is missing. Add {example_of(first_word)}" }
}

fn set_once<T>(edit limit: T?, take value: T) {
  if limit is not none {
    fail BadLine { problem: "this limit has already been given" }
  }

  limit = value
}

fn parse_degrees(word: Str, low: Int, high: Int) -> Celsius {
  if word.parse_digits(10) is some(number) and low <= number <= high { return Celsius(number) }
  fail BadLine { problem: "expected whole degrees from {low} to {high}, but found '{word}'" }
}

fn parse_rate(word: Str) -> Rate {
  if word.strip_suffix("/h")?.parse_digits(10) is some(number) and Rate.of(number) is some(rate) {
    return rate
  }

  fail BadLine { problem: "expected a rate from 1/h to 9999/h, but found '{word}'" }
}

fn parse_time(word: Str) -> Span {
  if time.parse_duration(word) is some(length) and length >= 1s { return length }
  fail BadLine { problem: "expected a time of 1s or more, such as 1h30m, but found '{word}'" }
}

fn parse_allowance(degrees: Str, length: Str) -> Allowance {
  Allowance { degrees: parse_degrees(degrees, 0, highest_temperature), time: parse_time(length) }
}

fn parse_cone(word: Str) -> Cone {
  Cone.all.first_where(cone => cone.number == word) else fail BadLine {
    problem: "expected a cone from 06 to 01 or from 1 to 10, but found '{word}'",
  }
}

fn parse_share(word: Str) -> Share {
  if word.strip_suffix("%")?.parse_digits(10) is some(number) and Share.of(number) is some(share) {
    return share
  }

  fail BadLine { problem: "expected a share from 50% to 100%, but found '{word}'" }
}
