test "the account in a payload is optional, and may be in either case" {
  payload = each("#12AB|1110 01 007", "#12ab|1110 01 007", "1110 01 007")
  expect parse(payload, "12AB") == Event { code: 1110, partition: 1, zone: 7 }
}

test "a payload for another account, or of another shape, is refused" {
  payload = each(
    "#9999|1110 01 007",
    "#012AB|1110 01 007",
    "12AB|1110 01 007",
    "",
    "110 01 007",
    "1110 1 007",
    "1110 01 7",
    "1110 01 0007",
    "1110 01 +07",
    "1110  01 007",
    "1110 01 007 ",
    "Nri1/FA007",
  )
  expect parse(payload, "12AB") is none
}
