test "a message is taken apart, and its replies echo the header" {
  message = parse(`"ADM-CID"0042R1aL0#12ab[#12ab|1110 01 007]_x`) else panic("it's valid")
  expect message.format == "ADM-CID" and message.sequence == 42 and message.account == "12AB"
  expect message.content == "#12ab|1110 01 007]_x"
  expect message.ack() == `"ACK"0042R1aL0#12ab[]`
  expect message.duh() == `"DUH"0042R1aL0#12ab[]`
}

test "the receiver is optional, and each number has a range of sizes" {
  header = each("0000L0#123", "9999RFFFFFFLFFFFFF#0123456789ABCDEF")
  expect parse("\"NULL\"{header}[]") is not none
}

test "a bad header is refused" {
  header = each(
    "",
    "001L0#1234",
    "00001L0#1234",
    "00A1L0#1234",
    "000éL0#1234",
    "0001#1234",
    "0001L#1234",
    "0001RL0#1234",
    "0001R1234567L0#1234",
    "0001L1234567#1234",
    "0001L0",
    "0001L0#12",
    "0001L0#12G4",
    "0001L0#0123456789ABCDEF0",
  )
  expect parse("\"NULL\"{header}[]") is none
}

expect parse(each(`NULL"0001L0#1234[]`, `"NULL0001L0#1234[]`, `"NULL"0001L0#1234`)) is none
