// DC-09's timestamp, `_HH:MM:SS,MM-DD-YYYY`, which is always in UTC.
import time
import ./ids { parse_decimal }

pub fn parse(text: Str) -> Moment? {
  [clock, calendar] = (try text.strip_prefix("_")).split(',').list() else return none
  [hour, minute, second] = clock.split(':').list() else return none
  [month, day, year] = calendar.split('-').list() else return none
  date = try time.Date.of(
    try parse_decimal(year, 4),
    try parse_decimal(month, 2),
    try parse_decimal(day, 2),
  )
  time_of_day = try time.TimeOfDay.of(
    try parse_decimal(hour, 2),
    try parse_decimal(minute, 2),
    try parse_decimal(second, 2),
  )
  date.at(time_of_day)
}

pub fn format(moment: Moment) -> Text {
  date = time.date(moment)
  clock = time.time_of_day(moment)
  "_{clock.hour.zero_pad(2)}:{clock.minute.zero_pad(2)}:{clock.second.zero_pad(2)},"
    + "{date.month.zero_pad(2)}-{date.day.zero_pad(2)}-{date.year.zero_pad(4)}"
}
