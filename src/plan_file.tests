import ./samples { glaze, glaze_file, limit_lines, plan_with }

fn complaint(text: Str) -> Text {
  _ = parse(text) catch mistake { return "{mistake}" }
  "none"
}

test "the example is read in full" {
  plan = glaze()
  expect plan.stages == [
    Stage { temperature: 540, rate: 150 },
    Stage { temperature: 600, rate: 60 },
    Stage { temperature: 1220, rate: 100 },
    Stage { temperature: 1220, rate: 100, soak: 20m },
    Stage { temperature: 1000, rate: 150 },
    Stage { temperature: 1000, rate: 150, soak: 30m },
    Stage { temperature: 80, rate: 100 },
  ]
  expect plan.limits == Limits {
    bands: [Band { low: 540, high: 600, rate: 60 }, Band { low: 0, high: 2000, rate: 150 }],
    tolerance: 5,
    continue_within: Allowance { degrees: 15, time: 10m },
    reheat_rate: 80,
    give_up_past: Allowance { degrees: 300, time: 3h },
  }
}

test "a file from a Windows editor is read too" {
  expect parse("\u{feff}" + glaze_file.utf8_lossy().replace("\n", "\r\n")) == glaze()
}

test "the final cooling begins at the first fall that no rise follows" {
  expect glaze().cooling_stage == 4
  dip = "ramp to 500 at 99/h\nramp to 400 at 99/h\nramp to 450 at 99/h\nramp to 80 at 99/h"
  expect plan_with(dip).cooling_stage == 3
}

test "a bad line is refused, with its number" {
  (lines, expected) = each(
    ("soak 5m", "line 1: a soak has to come after a ramp"),
    (
      "\nbake",
      "line 2: expected ramp, soak, heat, tolerance, continue, reheat, give up, fire or forgive",
    ),
    ("ramp 600", "line 1: expected a line like 'ramp to 600 at 150/h'"),
    ("ramp to 29 at 9/h", "line 1: expected whole degrees from 30 to 1320, but found '29'"),
    ("ramp to 1321 at 9/h", "line 1: expected whole degrees from 30 to 1320, but found '1321'"),
    ("ramp to 99 at 0/h", "line 1: expected a rate from 1/h to 9999/h, but found '0/h'"),
    ("ramp to 99 at 50", "line 1: expected a rate from 1/h to 9999/h, but found '50'"),
    (
      "ramp to 99 at 9/h\nsoak -5m",
      "line 2: expected a time of 1s or more, such as 1h30m, but found '-5m'",
    ),
    (
      "ramp to 99 at 9/h\nramp to 99 at 9/h",
      "line 2: the kiln is already at 99 °C. To hold it there, use 'soak'",
    ),
    ("heat at most 9/h from 600 to 540", "line 1: the lower temperature has to come first"),
    ("heat at most 9/h from 600 to 600", "line 1: the lower temperature has to come first"),
    ("tolerance 0 degrees", "line 1: expected whole degrees from 1 to 2000, but found '0'"),
    (
      "ramp to 99 at 9/h\nsoak 0s",
      "line 2: expected a time of 1s or more, such as 1h30m, but found '0s'",
    ),
    ("heat at most 9/h", "line 2: this limit has already been given"),
    ("tolerance 9 degrees", "line 4: this limit has already been given"),
    ("continue within 9 degrees and 9m", "line 5: this limit has already been given"),
    ("give up past 9 degrees or 9m", "line 7: this limit has already been given"),
    ("reheat at 9/h", "line 6: this limit has already been given"),
    ("ramp to 500 at 151/h", "line 1: 151/h is over the limit of 150/h at 20 °C"),
    ("ramp to 541 at 200/h", "line 1: 200/h is over the limit of 60/h at 540 °C"),
    ("ramp to 500 at 99/h", "the last ramp has to cool the kiln, as in 'ramp to 80 at 100/h'"),
    ("", "the last ramp has to cool the kiln, as in 'ramp to 80 at 100/h'"),
  )
  expect complaint("{lines}\n{limit_lines()}") == expected
}

test "a ramp has to keep to the slowest band that it crosses, wherever the file gives that" {
  (stages, expected) = each(
    ("ramp to 700 at 50/h", "line 1: 50/h is over the limit of 40/h at 650 °C"),
    ("ramp to 700 at 40/h", "none"),
    ("ramp to 650 at 60/h", "none"),
    ("ramp to 660 at 40/h\nramp to 700 at 150/h", "none"),
    ("ramp to 700 at 40/h\nramp to 500 at 999/h", "none"),
    (
      "ramp to 700 at 40/h\nramp to 655 at 99/h\nramp to 700 at 41/h",
      "line 3: 41/h is over the limit of 40/h at 655 °C",
    ),
  )
  band = "heat at most 40/h from 650 to 660"
  limits = each("{band}\n{limit_lines()}", "{limit_lines()}\n{band}")
  expect complaint("{stages}\nramp to 80 at 100/h\n{limits}") == expected
}

test "each limit has to be given" {
  left_out = each("heat at most 150/h", "tolerance", "continue", "reheat", "give up")
  text = glaze_file.utf8_lossy().replace("\n{left_out}", "\n#")
  expect complaint(text).starts_with("a limit is missing. Add a line like '{left_out}")
}

test "a damaged file is read or refused, and never panics" (position: u16, new_byte: u8?) {
  var bytes = copy glaze_file
  at = Int(position) % bytes.size
  if new_byte is some(byte) { bytes[at] = byte } else { bytes.truncate(at) }
  _ = complaint(bytes.utf8_lossy())
}

test "each cone is read with its own temperature" {
  cones = """
    06:998 05:1031 04:1063 03:1086 02:1102 01:1119 1:1137 2:1142 3:1152 4:1162 5:1186 6:1222 7:1239
    8:1249 9:1260 10:1285
    """.words()
    .list()
  (number, degrees) = cones[each(0..cones.size)].cut(':')
  accepted = each(50, 100)
  stages = "ramp to 1320 at 60/h\nramp to 80 at 99/h"
  aim = plan_with("fire to cone {number} and accept {accepted}%\n{stages}").aim
    else panic("the schedule has a cone")
  expect degrees == units.degrees_text(aim.cone.temperature) and aim.accepted == accepted
  expect Cone.all.size == cones.size and glaze().aim is none
}

test "any other cone is refused" {
  word = each("07", "0", "11", "010", "006", "+6", "six")
  expect complaint("\nfire to cone {word} and accept 90%")
    == "line 2: expected a cone from 06 to 01 or from 1 to 10, but found '{word}'"
}

test "any other share is refused" {
  word = each("49%", "101%", "90", "90.5%", "+90%", "%", "99999999999999999999%")
  expect complaint("\nfire to cone 6 and accept {word}")
    == "line 2: expected a share from 50% to 100%, but found '{word}'"
}

test "a cone is given in full, and only once" {
  line = "fire to cone 6 and accept 90%"
  expect complaint("fire to cone 6") == "line 1: expected a line like '{line}'"
  expect complaint("{line}\n{line}") == "line 2: the cone has already been given"
}

test "a cone forbids a fall before the final cooling, however slight or early" {
  (stages, line) = each(
    ("ramp to 1220 at 60/h\nsoak 20m\nramp to 1050 at 150/h\nramp to 1100 at 100/h", 3),
    ("ramp to 100 at 60/h\nramp to 99 at 60/h\nramp to 1250 at 60/h", 2),
  )
  text = "{stages}\nramp to 80 at 100/h\n{limit_lines()}"
  expect complaint(text) == "none"
  expect complaint("{text}\nfire to cone 6 and accept 90%")
    == "line {line}: a cone forbids a falling ramp before the final cooling"
}

test "the line that forgives outages is read, and may be left out" {
  (words, below, time) = each(("30 for 1s", 30, 1s), ("600 for 1h30m", 600, 90m))
  plan = parse("forgive outages below {words}\n{glaze_file.utf8_lossy()}")
  expect plan.limits.forgiveness == Forgiveness { below: Celsius(below), time }
  expect glaze().limits.forgiveness is none
}

test "outages are only forgiven below whole degrees from 30 to 600" {
  word = each("29", "601", "200.5", "+200", "cool", "99999999999999999999")
  expect complaint("\nforgive outages below {word} for 12h")
    == "line 2: expected whole degrees from 30 to 600, but found '{word}'"
}

test "the time to forgive is written as a soak's is" {
  word = each("0s", "-1h", "12", "ever")
  expect complaint("\nforgive outages below 200 for {word}")
    == "line 2: expected a time of 1s or more, such as 1h30m, but found '{word}'"
}

test "the line that forgives outages is given in full, and only once" {
  line = "forgive outages below 200 for 12h"
  expect complaint("forgive outages below 200") == "line 1: expected a line like '{line}'"
  expect complaint("{line}\n{line}") == "line 2: this limit has already been given"
}
