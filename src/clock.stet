// Times as timetables write them. The hours go past 24 for trips after midnight.
import ./timetable { Minutes }

// Reads H:MM or HH:MM.
pub fn parse(text: Str) -> Minutes? {
  (hour_digits, some(minute_digits)) = text.cut(':') else return none
  if hour_digits.size > 2 or minute_digits.size != 2 { return none }
  hours = try hour_digits.parse_digits(10)
  minutes = try minute_digits.parse_digits(10)
  if minutes >= 60 { return none }
  Minutes.of(hours * 60 + minutes)
}

pub fn format(time: Minutes) -> Text { "{(time / 60).zero_pad(2)}:{(time % 60).zero_pad(2)}" }

expect parse("6:05") == 365
expect format(365) == "06:05"
expect parse("25:10") == 1510

test "every time reads back as it was written" {
  for time in 0..100 * 60 { expect parse(format(time)) == time }
}

test "anything else is refused" {
  text = each("", "6", ":05", "6:", "6:5", "6:60", "-1:00", "6:+5", "100:00", "06:05:00", "6.05")
  expect parse(text) is none
}
