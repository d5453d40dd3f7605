const fire: Codes = [codes.CodePair { activation: 1110, restore: 3110 }]

fn problem_with(list: Str) -> Text {
  _ = parse(list, fire) catch e { return "{e}" }
  "none"
}

test "a list keeps its order, and labels are optional" {
  listed = parse("account,zone,label\r\n12ab,010,\"Lobby, east\"\r\n12AB,2,\r\n", fire).listed
  expect listed.keys()
    == [DeviceId { account: "12AB", zone: 10 }, DeviceId { account: "12AB", zone: 2 }]
  expect listed.values().map(listing => listing.label) == ["Lobby, east", ""]
  expect parse("zone,account\n1,1234\n", fire).listed.size == 1
}

test "a list with a mistake is refused" {
  expect parse("account,zone\n", fire) fails BadList.empty
  expect problem_with("account,zone\n12ab,1\n12AB,001\n") == "account 12AB zone 1 is listed twice"

  row = each("12,1", "12G4,1", "1234,1000", "1234,-1", "1234,", "1234")
  expect problem_with("account,zone\n1234,5\n{row}\n").contains("line 3")
}

fn codes_in(list: Str, pairs: Codes = fire) -> List<Code?> {
  parse(list, pairs).listed.values().map(listing => listing.code)
}

test "a device's code is optional, and so is the column" {
  expect codes_in("account,zone,code\n1234,1,1110\n1234,2,\n1234,3, 1110 \n1234,4, \n")
    == [1110, none, 1110, none]
  expect codes_in("code,label,zone,account\n1110,Lobby,1,1234\n") == [1110]
  expect codes_in("account,zone,label\n1234,1,1110\n") == [none]
}

test "a code that isn't a given activation is refused, and its device is named" {
  code = each("3110", "1120", "110", "smoke", "01110", "+1110", "1110.0", "1110:3110", "0", "-")
  expect problem_with("account,zone,code\n1234,5,1110\n12ab,6,{code}\n")
    == "account 12AB zone 6 has a code that isn't an activation in --codes"
}

test "a code keeps its leading zeros, as it does in --codes" {
  pairs: Codes = fire + [codes.CodePair { activation: 0, restore: 1 }]
  expect codes_in("account,zone,code\n1234,1,0000\n", pairs) == [0]
  expect codes_in("account,zone,code\n1234,1,0\n", pairs) fails BadList.bad_code(_)
}
