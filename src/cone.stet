// Pyrometric cones, which measure heat work: temperature and time together.
import ./units { Celsius }

pub table Cone | number: Str | temperature: Celsius {
  cone_06      | "06"        | 998
  cone_05      | "05"        | 1031
  cone_04      | "04"        | 1063
  cone_03      | "03"        | 1086
  cone_02      | "02"        | 1102
  cone_01      | "01"        | 1119
  cone_1       | "1"         | 1137
  cone_2       | "2"         | 1142
  cone_3       | "3"         | 1152
  cone_4       | "4"         | 1162
  cone_5       | "5"         | 1186
  cone_6       | "6"         | 1222
  cone_7       | "7"         | 1239
  cone_8       | "8"         | 1249
  cone_9       | "9"         | 1260
  cone_10      | "10"        | 1285
}

// A percent of a cone's heat work that the potter may settle for.
pub type Share = Int where 50 <= it <= 100

// What a schedule's `fire to cone` line asks for.
pub data Aim { cone: Cone, accepted: Share }
