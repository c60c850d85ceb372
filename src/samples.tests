// Schedules that several test files share.
import ./plan { Plan }
import ./plan_file

pub const glaze_file: [u8] = embed "../examples/glaze.txt"

// Returns the glaze's limits, apart from any that are given. The slow band is from 540 to 600 °C.
pub fn limit_lines(
  heat_at_most: Str = "150/h",
  slow_band: Str? = "60/h",
  tolerance: Int = 5,
) -> Text {
  band_line = if slow_band is some(rate) { "\nheat at most {rate} from 540 to 600" } else { "" }
  """
    heat at most {heat_at_most}{band_line}
    tolerance {tolerance} degrees
    continue within 15 degrees and 10m
    reheat at 80/h
    give up past 300 degrees or 3h
    """
}

// Adds the glaze's limits, without its slow band.
pub fn with_plain_limits(lines: Str) -> Text { "{lines}\n{limit_lines(slow_band: none)}" }

pub fn glaze() -> Plan { plan_file.parse(glaze_file.utf8_lossy()) }

pub const cone_line = "fire to cone 6 and accept 90%"

pub fn cone_glaze() -> Plan { plan_file.parse("{glaze_file.utf8_lossy()}{cone_line}") }

pub const forgive_line = "forgive outages below 200 for 12h"

// Returns a plan with these stages, and the same limits as the glaze.
pub fn plan_with(stage_lines: Str) -> Plan { plan_file.parse("{stage_lines}\n{limit_lines()}") }

// Its second stage falls, but isn't the final cooling.
pub fn plan_with_dip() -> Plan {
  plan_with("ramp to 500 at 99/h\nramp to 300 at 99/h\nramp to 450 at 99/h\nramp to 80 at 99/h")
}
