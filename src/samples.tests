// Schedules that several test files share.
import ./plan { Plan }
import ./plan_file

pub const glaze_file: [u8] = embed "../examples/glaze.txt"

pub const limit_lines = """
  heat at most 150/h
  heat at most 60/h from 540 to 600
  tolerance 5 degrees
  continue within 15 degrees and 10m
  reheat at 80/h
  give up past 300 degrees or 3h
  """

pub fn glaze() -> Plan { plan_file.parse(glaze_file.utf8_lossy()) }

pub const cone_line = "fire to cone 6 and accept 90%"

pub fn cone_glaze() -> Plan { plan_file.parse("{glaze_file.utf8_lossy()}{cone_line}") }

pub const forgive_line = "forgive outages below 200 for 12h"

// Returns a plan with these stages, and the same limits as the glaze.
pub fn plan_with(stage_lines: Str) -> Plan { plan_file.parse("{stage_lines}\n{limit_lines}") }
