// The quantities that the rest of the program shares, and how they're shown to the potter.
import time

// Thousandths of a degree, so that even the slowest ramp moves between two readings.
pub type Degrees = Decimal(3)

// A temperature in °C. No kiln for tiles gets near the top of this range.
pub type Celsius = Degrees where 0 <= it <= 2000

pub const room: Celsius = 20

// A change of temperature, in °C an hour. Kiln controllers take 9999 for "as fast as it can".
pub type Rate = Int where 1 <= it <= 9999

// A length of time that can be saved.
pub type Span = time.Seconds where it >= 0s

// A reading may come late, but never sooner than this after the last one.
pub const reading_interval = 30s

// Two readings that are further apart than this have an outage between them.
pub const longest_gap = 2m

// Rounds to the microsecond. Like all arithmetic on times, it stops at about 36,000 years.
pub fn span_of(seconds: F64) -> Span {
  (seconds * 1e6).round().to_int_clamped(0, Int.max_value()) * 1us
}

// Shows a temperature to the nearest tenth of a degree, as in "573" or "1104.6".
pub fn degrees_text(degrees: Degrees) -> Text {
  rounded = degrees.round(1, :half_up) else panic("a temperature is far from overflowing")
  rounded.text().without_trailing_zeros()
}

// Shows a length of time as a schedule would give it, as in "1h30m". It rounds down to the second.
pub fn time_text(length: Span) -> Text {
  seconds = length.seconds()
  var text = ""
  for (count, unit) in [(seconds / 3600, "h"), (seconds / 60 % 60, "m"), (seconds % 60, "s")] {
    if count > 0 { text.add("{count}{unit}") }
  }

  if text.is_empty() { "0s" } else { text }
}

expect degrees_text(600) == "600" and degrees_text(1104.56) == "1104.6" and degrees_text(0) == "0"
expect time_text(90m) == "1h30m" and time_text(61.9s) == "1m1s" and time_text(0s) == "0s"
