fn parse_all(text: Str) -> Codes? {
  Codes.of(text.words().map(word => CodePair.read(word) else panic("that's a pair")))
}

expect CodePair.read("1110:3110") == CodePair { activation: 1110, restore: 3110 }
expect CodePair.read(each("1110", "110:3110", "1110:3110:6110", "FA:FR", "")) is none

expect parse_all("1110:3110 1130:3130") is not none

expect parse_all(
  each("", "1110:1110", "1110:3110 1110:3111", "1110:3110 1111:3110", "1110:3110 3110:1110")
) is none
