// Pyrometric cones, which measure heat work: temperature and time together.
import ./units { Celsius, Span }

// Heat work is kept as the time at the cone's own temperature that would do as much.
pub const full_work = 26m

pub const doubling_degrees = 18.0

pub table Cone | number: Str | temperature: Celsius {
  cone_06      | "06"        | 998
  cone_05      | "05"        | 1031
  cone_04      | "04"        | 1063
  cone_03      | "03"        | 1086
  cone_02      | "02"        | 1102
  cone_01      | "01"        | 1119
  cone_1       | "1"         | 1137
  cone_2       | "2"         | 1142
  cone_3       | "3"         | 1152
  cone_4       | "4"         | 1162
  cone_5       | "5"         | 1186
  cone_6       | "6"         | 1222
  cone_7       | "7"         | 1239
  cone_8       | "8"         | 1249
  cone_9       | "9"         | 1260
  cone_10      | "10"        | 1285
}

// A percent of a cone's heat work that the potter may settle for.
pub type Share = Int where 50 <= it <= 100

// What a schedule's `fire to cone` line asks for.
pub data Aim { cone: Cone, accepted: Share }

// How many times faster heat work is done at this temperature than at the cone's own.
pub fn Cone.pace(self, temperature: Celsius) -> F64 {
  (F64(temperature - @temperature) / doubling_degrees).exp2()
}

pub fn Cone.work(self, temperature: Celsius, time: Span) -> Span {
  units.span_of(time.float_seconds() * @pace(temperature))
}

// Rounds down.
pub fn percent(heat_work: Span) -> Int { heat_work / (full_work / 100) }

pub fn Aim.accepts(self, heat_work: Span) -> Bool { percent(heat_work) >= @accepted }

expect Cone.cone_6.work(1222, 1m) == 1m and Cone.cone_6.work(1240, 1m) == 2m
expect Cone.cone_6.work(1186, 1m) == 15s and Cone.cone_6.work(1231, 1s) == 1.414214s
expect percent(26m) == 100 and percent(26m - 1us) == 99 and percent(39m) == 150
