// Times as timetables write them. The hours go past 24 for trips after midnight.
import ./timetable { Time }

// Whether `text` is this time as H:MM or HH:MM.
pub spec fn spells(text: [u8], time: Int) -> Bool { text.size <= 5 and reads_as(text, time) }

// The same with any number of hours, and a minus sign for a time before the service day.
pub spec fn shows(text: [u8], time: Int) -> Bool {
  if time >= 0 { return reads_as(text, time) }
  text.size > 0 and text[0] == '-' and reads_as(text[1..], -time)
}

spec fn reads_as(text: [u8], time: Int) -> Bool {
  if text.size < 4 { return false }
  hours = text[..text.size - 3]
  minutes = text[text.size - 2..]
  text[text.size - 3] == ':'
    and (every byte in hours + minutes { byte is '0'..='9' })
    and value_of_digits(minutes, 10) < 60
    and time == 60 * value_of_digits(hours, 10) + value_of_digits(minutes, 10)
}

pub fn parse(text: Str) -> Time? {
  claim if result is some(time) { spells(text, time) }

  (hour_digits, some(minute_digits)) = text.cut(':') else return none
  if hour_digits.size > 2 or minute_digits.size != 2 { return none }
  hours = try hour_digits.parse_digits(10)
  minutes = try minute_digits.parse_digits(10)
  if minutes >= 60 { return none }
  Time.of(hours * 60 + minutes)
}

// A run from or to the depot may lie outside the times that a trip can have.
pub fn format(time: Int) -> Text {
  claim shows(result, time)
  claim if 0 <= time < 100 * 60 { spells(result, time) }

  if time < 0 { "-" + hours_and_minutes(-time) } else { hours_and_minutes(time) }
}

fn hours_and_minutes(time: Int) -> Text {
  require time >= 0
  claim reads_as(result, time)

  "{(time / 60).zero_pad(2)}:{(time % 60).zero_pad(2)}"
}

expect parse("6:05") == 365
expect format(365) == "06:05"
expect parse("25:10") == 1510
expect format(-10) == "-00:10"
expect format(-61) == "-01:01"
expect format(6005) == "100:05"

test "every time reads back as it was written" {
  for time in 0..100 * 60 { expect parse(format(time)) == time }
}

test "anything else is refused" {
  text = each("", "6", ":05", "6:", "6:5", "6:60", "-1:00", "6:+5", "100:00", "06:05:00", "6.05")
  expect parse(text) is none
}
