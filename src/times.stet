// Times and lengths in whole seconds, and how the team writes them.

pub const hour = 3600
pub const day = 86_400

pub type Length = Int where 1 <= it <= day
pub type PastTheHour = Int where 0 <= it < hour
pub type TimeOfDay = Int where 0 <= it < day
pub type Seconds = Int where 0 <= it <= day

// The seconds from `start` up to, but not including, `end`.
pub data Span { start: Int, end: Int }

// Reads M:SS or H:MM:SS, up to a whole day.
pub fn parse_seconds(text: Str) -> Seconds? {
  match text.split(':').list() {
    [minutes, seconds] => Seconds.of(try leading_part(minutes) * 60 + try sixtieths(seconds))
    [hours, minutes, seconds] => Seconds.of(
      try leading_part(hours) * hour + try sixtieths(minutes) * 60 + try sixtieths(seconds)
    )
    else => none
  }
}

// Reads H:MM:SS. It needs all three parts, since 6:05 could mean either of two times.
pub fn parse_time_of_day(text: Str) -> TimeOfDay? {
  if text.count(":") != 2 { return none }
  TimeOfDay.of(try parse_seconds(text))
}

fn leading_part(digits: Str) -> Seconds? { Seconds.of(try digits.parse_digits(10)) }

fn sixtieths(digits: Str) -> Seconds? {
  number = try leading_part(digits)
  if digits.size == 2 and number < 60 { number } else { none }
}

// Writes a length, as in 4:05.
pub fn minutes(seconds: Int) -> Text {
  require seconds >= 0

  "{seconds / 60}:{(seconds % 60).zero_pad(2)}"
}

// Writes a difference, as in +0:45 or -1:10.
pub fn signed(seconds: Int) -> Text {
  sign = if seconds > 0 { "+" } else if seconds < 0 { "-" } else { "" }
  "{sign}{minutes(seconds.abs())}"
}

// Writes a time of day, as in 06:04:05.
pub fn clock(seconds: Int) -> Text {
  require seconds >= 0

  "{(seconds / hour).zero_pad(2)}:{(seconds % hour / 60).zero_pad(2)}:{(seconds % 60).zero_pad(2)}"
}

// Writes the top of an hour, as in 06:00.
pub fn hour_name(number: Int) -> Text { "{number.zero_pad(2)}:00" }
