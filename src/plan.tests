import ./helpers { fire }

fn problem_with(list: Str) -> Text {
  _ = parse(list, [fire]) catch e { return "{e}" }
  "none"
}

test "a list keeps its order, and labels are optional" {
  listed = parse("account,zone,label\r\n12ab,010,\"Lobby, east\"\r\n12AB,2,\r\n", [fire]).listed
  expect listed.keys()
    == [DeviceId { account: "12AB", zone: 10 }, DeviceId { account: "12AB", zone: 2 }]
  expect listed.values().map(listing => listing.label) == ["Lobby, east", ""]
  expect parse("zone,account\n1,1234\n", [fire]).listed.size == 1
}

test "a list with a mistake is refused" {
  expect parse("account,zone\n", [fire]) fails BadList.empty
  expect problem_with("account,zone\n12ab,1\n12AB,001\n") == "account 12AB zone 1 is listed twice"
  expect problem_with("account,zone\n12G4,1\n")
    == "account: must be 3 to 16 hexadecimal digits, on line 2"

  row = each("12,1", "12G4,1", "1234,1000", "1234,-1", "1234,", "1234")
  expect problem_with("account,zone\n1234,5\n{row}\n").contains("line 3")
}

fn codes_in(list: Str, pairs: Codes = [fire]) -> List<Code?> {
  parse(list, pairs).listed.values().map(listing => listing.code)
}

test "a device's code is optional, and so is the column" {
  expect codes_in("account,zone,code\n1234,1,1110\n1234,2,\n1234,3, 1110 \n1234,4, \n")
    == [1110, none, 1110, none]
  expect codes_in("code,label,zone,account\n1110,Lobby,1,1234\n") == [1110]
  expect codes_in("account,zone,label\n1234,1,1110\n") == [none]
}

test "a code that isn't a given activation is refused, and its device is named" {
  code = each("3110", "1120", "110", "smoke", "01110", "+1110", "1110.0", "1110:3110", "0", "-")
  expect problem_with("account,zone,code\n1234,5,1110\n12ab,6,{code}\n")
    == "account 12AB zone 6 has a code that isn't an activation in --codes"
}

test "a code keeps its leading zeros, as it does in --codes" {
  pairs: Codes = [fire, codes.CodePair { activation: 0, restore: 1 }]
  expect codes_in("account,zone,code\n1234,1,0000\n", pairs) == [0]
  expect codes_in("account,zone,code\n1234,1,0\n", pairs) fails BadList.bad_code(_)
}

// All of Unicode's white space, but for CR and LF.
const spaces = "\t\u{b}\u{c} \u{85}\u{a0}\u{1680}\u{2000}\u{2001}\u{2002}\u{2003}\u{2004}\u{2005}"
  + "\u{2006}\u{2007}\u{2008}\u{2009}\u{200a}\u{2028}\u{2029}\u{202f}\u{205f}\u{3000}"

// A way to write a heading, and where to put its column.
data Spelling { capitals: [Bool; 7], left: List<u8>, right: List<u8>, position: u8 }

fn padding(picks: [u8]) -> Text {
  picks.map(pick => "{spaces.char_list()[Int(pick) % spaces.char_count()]}").join("")
}

fn Spelling.write(self, heading: Str) -> Text {
  var letters = ""
  for at in 0..heading.size {
    letter = heading[at..at + 1]
    letters.add(if @capitals[at] { letter.upper_ascii() } else { letter })
  }

  padding(@left) + letters + padding(@right)
}

test "each heading is read however it's written, and can't be there twice" (
  ways: [Spelling; 4],
  again: Spelling,
) {
  cells: List<(Text, Text)> = [
    ("account", "1234"),
    ("zone", "7"),
    ("label", "Hall"),
    ("code", "1110"),
  ]
  order = [0, 1, 2, 3].sorted_by(at => ways[at].position)
  header = order.map(at => ways[at].write(cells[at].0)).join(",")
  row = order.map(at => cells[at].1).join(",")
  expect parse("{header}\n{row}\n", [fire]).listed == Map.of_pairs([
    (DeviceId { account: "1234", zone: 7 }, Listing { label: "Hall", code: 1110 }),
  ])

  for (heading, cell) in cells {
    expect problem_with("{header},{again.write(heading)}\n{row},{cell}\n")
      == "two columns have the heading {heading}"
  }
}

test "a list with ditto marks is refused, at the line of the first" {
  list = each(
    "account,zone,label\n1234,1,Hall smoke\n1234,2,\"\n1234,3,\"\n",
    "account,zone,label,floor\n1234,1,Lobby,First\n1234,2,Stair,\"\n1234,3,Attic,\"\n",
  )
  expect problem_with(list) == "the row on line 3 has a line break inside a cell (a ditto mark?)"
}

// Cells as they're written, and as they're read. Those with none run past the end of their line.
const written_cells: List<(Text, Text?)> = [
  ("Hall", "Hall"),
  ("", ""),
  (`""`, ""),
  (`"Hall, east"`, "Hall, east"),
  (`"6"" valve"`, `6" valve`),
  (`""""`, `"`),
  (`"`, none),
  (`"Hall`, none),
  ("\"Hall\nsmoke\"", none),
  ("\"Hall\r\n\"", none),
  ("\"\rHall\"", none),
]

type Column = Int where 0 <= it <= 4
data Line { cell: u8, column: Column, follows_blank: Bool }

test "every device line is listed, or else the first line that runs over is named" (
  lines: List<Line>,
) {
  ending = each("\n", "\r\n")
  var list = "label,floor,account,zone,code{ending}First,,1234,0,", line_number = 2
  var labels: List<Text> = ["First"], first_broken: Int? = none
  for at, line in lines.first_items(999) {  // Each needs a zone of its own.
    (written, meant) = written_cells[Int(line.cell) % written_cells.size]
    var cells: List<Text> = ["", "", "1234", "{at + 1}", ""]
    if meant is some(label) {
      cells[0] = written
      cells[1] = written
      labels.push(label)
    } else {
      cells[line.column] = written
    }

    endings = if line.follows_blank { 2 } else { 1 }
    list += ending.repeat(endings) + cells.join(",")
    line_number += endings
    if meant is none and first_broken is none { first_broken = line_number }

    if first_broken is some(number) {
      expect "{problem_with(list + ending)} ".contains("on line {number} ")
    } else {
      expect parse(list + ending, [fire]).listed.values().map(listing => listing.label) == labels
    }
  }
}

test "a heading can't have a line break either" {
  heading = each("\"code\n\"", "\"\n1234,2,\"")
  expect problem_with("\naccount,zone,{heading}\n1234,1,\n").contains("on line 2 ")
}
