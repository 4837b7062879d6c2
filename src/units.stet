// Times and sizes, and how people write them.

// Minutes since the midnight that begins the first day.
pub type Time = Int where it >= 0

pub type ByteCount = Int where it >= 0

const minutes_per_hour = 60
const minutes_per_day = 24 * minutes_per_hour

// Largest first, so that a size is printed in the largest unit that fits it exactly.
table Unit  | symbol: Str | factor: Int {
  gigabytes | "GB"        | 1_000_000_000
  megabytes | "MB"        | 1_000_000
  kilobytes | "kB"        | 1_000
  bytes     | "B"         | 1
}

fn parse_count(digits: Str) -> Int? { Int.of(try digits.parse_digits(10)) }

// Reads a time such as "08:30", or "08:30+2" for two days later.
pub fn parse_time(text: Str) -> Time? {
  (clock, days_text) = text.cut('+')
  days = if days_text is some(digits) { try parse_count(digits) } else { 0 }
  (hours_text, some(minutes_text)) = clock.cut(':') else return none
  if hours_text.size > 2 or minutes_text.size != 2 { return none }
  hours = try parse_count(hours_text)
  minutes = try parse_count(minutes_text)
  if hours >= 24 or minutes >= minutes_per_hour { return none }

  midnight = try days.checked_mul(minutes_per_day)
  Time.of(try midnight.checked_add(hours * minutes_per_hour + minutes))
}

pub fn format_time(time: Time) -> Text {
  days = time / minutes_per_day
  hours = time % minutes_per_day / minutes_per_hour
  clock = "{hours.zero_pad(2)}:{(time % minutes_per_hour).zero_pad(2)}"
  if days == 0 { clock } else { "{clock}+{days}" }
}

pub fn format_delay(minutes: Int) -> Text {
  require minutes > 0

  hours = minutes / minutes_per_hour
  rest = minutes % minutes_per_hour
  if hours == 0 { "{rest} min" } else if rest == 0 { "{hours} h" } else { "{hours} h {rest} min" }
}

// Reads a size such as "400kB". Even 0 needs a unit.
pub fn parse_size(text: Str) -> ByteCount? {
  claim result is none or any unit in Unit.all { text.ends_with(unit.symbol) }

  for unit in Unit.all {
    digits = text.strip_suffix(unit.symbol) else continue
    return ByteCount.of(try (try parse_count(digits)).checked_mul(unit.factor))
  }

  none
}

pub fn format_size(size: ByteCount) -> Text {
  for unit in Unit.all {
    if size >= unit.factor and size % unit.factor == 0 {
      return "{size / unit.factor}{unit.symbol}"
    }
  }

  "0B"
}
