// Lets the tests in tests/ make and read a firing.json, whose format is private to this module.

pub fn progress_in(saved: [u8]) -> Progress { json.decode_saved<Progress>(saved) }

pub fn file_for(firing: Firing) -> Text {
  last_reading = Stamp { boot: "first", uptime: 0s, date: Moment.epoch() }
  json.encode(Progress { began: last_reading.date, speed: 1, last_reading, firing })
}
