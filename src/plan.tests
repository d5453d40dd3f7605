const fire: Codes = [codes.CodePair { activation: 1110, restore: 3110 }]

fn problem_with(list: Str) -> Text {
  _ = parse(list, fire) catch e { return "{e}" }
  "none"
}

test "a list keeps its order, and labels are optional" {
  labels = parse("account,zone,label\r\n12ab,010,\"Lobby, east\"\r\n12AB,2,\r\n", fire).labels
  expect labels.keys()
    == [DeviceId { account: "12AB", zone: 10 }, DeviceId { account: "12AB", zone: 2 }]
  expect labels.values() == ["Lobby, east", ""]
  expect parse("zone,account\n1,1234\n", fire).labels.size == 1
}

test "a list with a mistake is refused" {
  expect parse("account,zone\n", fire) fails BadList.empty
  expect problem_with("account,zone\n12ab,1\n12AB,001\n") == "account 12AB zone 1 is listed twice"

  row = each("12,1", "12G4,1", "1234,1000", "1234,-1", "1234,", "1234")
  expect problem_with("account,zone\n1234,5\n{row}\n").contains("line 3")
}
