expect parse("_14:05:09,01-06-2027") == time.parse("2027-01-06T14:05:09Z")
expect format(Moment.from_ms(86_399_999)) == "_23:59:59,01-01-1970"

test "a timestamp reads back as it was written" (seconds: time.UnixSeconds) {
  expect parse(format(seconds.moment())) == seconds.moment()
}

test "a time that doesn't exist, or has another shape, is refused" {
  text = each(
    "_24:00:00,01-06-2027",
    "_14:05:09,02-29-2027",
    "_14:05:09,13-01-2027",
    "14:05:09,01-06-2027",
    "_4:05:09,01-06-2027",
    "_14:05:09,01-06-27",
    "_14:05:09,01-06-2027 ",
    "_",
  )
  expect parse(text) is none
}
