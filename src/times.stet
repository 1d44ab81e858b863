// Times as the railway writes them. They have no zone, so a Moment here is a reading of the
// station clock, stored as if that clock showed UTC.
import time

// Reads "8:05" or "08:05" as the time since midnight.
pub fn parse_clock(text: Str) -> Duration? {
  claim if result is some(reading) { reading >= 0s }

  trimmed = text.trim()
  padded = if trimmed.find(':') == 1 { "0{trimmed}" } else { "{trimmed}" }
  Duration.from_ms((try time.TimeOfDay.parse(padded)).ms_since_midnight())
}

// Reads "2027-01-05" as the midnight that begins that day.
pub fn parse_day(text: Str) -> Moment? { (try time.Date.parse(text.trim())).start_of_day() }

// Reads "2027-01-05 08:05".
pub fn parse(text: Str) -> Moment? {
  (day, rest) = text.trim().cut(' ')
  (try parse_day(day)) + (try parse_clock(try rest))
}

// Returns when the clock next shows this reading, which may be after midnight. It's none for a
// reading that's up to twelve hours before `previous`, since that's a slip and not the next day.
pub fn following(previous: Moment, reading: Duration) -> Moment? {
  claim if reading >= 0s and result is some(moment) { moment >= previous }

  same_day = previous.round_down(24h) + reading
  if same_day >= previous { return same_day }
  if previous - same_day > 12h { same_day + 24h } else { none }
}

pub fn clock(moment: Moment) -> Text {
  reading = time.time_of_day(moment)
  "{reading.hour.zero_pad(2)}:{reading.minute.zero_pad(2)}"
}

pub fn day_and_clock(moment: Moment) -> Text {
  date = time.date(moment)
  "{date.day} {time.month_names[date.month - 1].first_bytes(3)} {clock(moment)}"
}

test parse_clock {
  "8:05"  => 485m
  "23:59" => 1439m
  "24:00" => none
  "8.05"  => none
  ""      => none
}

expect parse("2027-01-05 8:05").map(moment => day_and_clock(moment)) == "5 Jan 08:05"
expect parse("2027-02-30 08:05") is none
expect parse("2027-01-05") is none
