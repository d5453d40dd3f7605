// One long walk test, on the real main and one data folder. It's told in stages, each of which
// checks what it does. A test of a later stage gets its data folder by running the earlier ones.
import server/scenarios { checkpoint, close, kill, move_clock, run_command, send_sigterm }
import ./frame
import ./helpers { chunk_of }
import ./scenes {
  ack, arguments, ask, complaint_about, control_port, read_results, restart_after, send,
  start_and_list_ignored, start_with, summary, with_machine,
}
import ./shown { row_in, rows_in, ShownRow }
import ./timestamp

with scenarios

type Stage =
  | retests
  | device_codes
  | misnumbered_restores
  | corrected_clock
  | shared_zone
  | user_number
  | forgotten_alarm

// Runs the stages from the first through `last`, and then `afterward`.
fn walk_through(last: Stage, afterward: fn() = do_nothing) {
  with_machine(() => {
    ten_past_noon = timestamp.parse("_12:10:00,01-06-2027") else panic("that's a timestamp")
    move_clock(ten_past_noon - Clock.now())
    for stage in Stage.all {
      match stage {
        :retests => retest_and_skip()
        :device_codes => give_devices_codes()
        :misnumbered_restores => send_misnumbered_restores()
        :corrected_clock => correct_the_panels_clock()
        :shared_zone => send_on_two_lines()
        :user_number => send_an_opening()
        :forgotten_alarm => retest_while_in_alarm()
      }

      if stage == last { break }
    }

    afterward()
  })
}

fn do_nothing() {}

const fire_only = "{control_port} --tolerance 1h"
const both_codes = "{fire_only} --codes 1115:3115"

const five_devices = """
  account,zone,label
  1234,1,"Lobby smoke, east"
  1234,2,Pull station
  1234,3,Attic heat
  1234,4,Kitchen heat
  5678,1,Garage smoke

  """

const all_passed = "5 of 5 passed, 0 unfinished, 0 silent, 1 unlisted"

// The table's rows, with a | between cells.
fn table_rows() -> List<Text> { rows_in(read_results()).map(row => row.whole()) }

fn row_of(zone: Int, account: Str = "1234") -> ShownRow { row_in(read_results(), zone, account) }

fn record_rows_of(zone: Int) -> List<Text> {
  ask("record")
    .lines()
    .filter(line => line.starts_with("1234,{zone.zero_pad(3)},"))
    .map(line => copy line)
}

// A panel sends a report that's stamped with this time on 6 January 2027, and gets its ACK.
fn zone_sends(zone: Int, code: Int, sequence: Int, time: Str, account: Str = "1234") {
  event = "{code} 01 {zone.zero_pad(3)}"
  body = "\"ADM-CID\"{sequence.zero_pad(4)}L0#{account}[#{account}|{event}]_{time},01-06-2027"
  expect send("panel", frame.wrap(body)) == ack(sequence, account)
  close("panel")
}

test "a walk with retests and a skip gives its record, and outlasts a crash and a change of list" {
  walk_through(:retests)
}

fn retest_and_skip() {
  shorter = "account,zone,label\n1234,1,\"Lobby smoke, east\"\n1234,3,Attic heat\n"
  whole = shorter.replace("1234,3", "1234,2,Pull station\n1234,3")
  start_with(whole, fire_only)

  zone_sends(2, 1110, 1, "12:00:00")
  zone_sends(2, 1110, 2, "12:00:05")
  zone_sends(2, 3110, 3, "12:00:10")
  expect table_rows()[0].starts_with("unfinished|1234|002|")
  expect ask("retest 1234 2 Pulled twice") == "ok: attempt 2\n"
  expect table_rows()[1] == "silent|1234|002|Pull station|0|0|-|attempt 2"
  expect ask("retest 1234 2 Pulled twice") == "error: nothing to retest\n"

  zone_sends(2, 1110, 2, "12:00:05")
  zone_sends(2, 3110, 3, "12:00:10")
  expect table_rows()[1] == "silent|1234|002|Pull station|0|0|-|attempt 2"
  zone_sends(2, 1110, 4, "12:01:00")
  zone_sends(2, 3110, 5, "12:01:05")
  pull_station = "passed|1234|002|Pull station|1|1|2027-01-06T12:01:05Z|attempt 2"
  expect table_rows()[2] == pull_station

  zone_sends(1, 1110, 6, "12:02:00")
  zone_sends(1, 3110, 7, "12:02:05")
  expect table_rows()[1].starts_with("passed|1234|001|")
  zone_sends(44, 1110, 8, "12:02:10")
  expect ask(`retest 1234 001 New head, type "B"`) == "ok: attempt 2\n"
  zone_sends(1, 1110, 6, "12:08:00")
  zone_sends(1, 3110, 7, "12:08:05")
  lobby = "1234|001|Lobby smoke, east"
  expect table_rows()[0]
    == "unfinished|{lobby}|1|1|2027-01-06T12:08:05Z|attempt 2; needs a new activation"
  zone_sends(1, 1110, 9, "12:09:00")
  zone_sends(1, 3110, 10, "12:09:05")
  expect table_rows()[2] == "passed|{lobby}|2|2|2027-01-06T12:09:05Z|attempt 2"

  expect ask("skip 1234 3 No ladder") == "ok: skipped\n"
  expect ask("skip 1234 3 Room locked") == "ok: skipped\n"
  expect summary() == "2 of 3 passed, 0 unfinished, 0 silent, 1 unlisted, 1 skipped"
  expect rows_in(read_results()).map(row => row.zone).join(" ") == "044 003 001 002"
  expect table_rows()[1] == "skipped|1234|003|Attic heat|0|0|-|Room locked"

  before = read_results()
  for line in ["retest 1234 2", "skip 1234 1000 Typo", "pass 1234 3 Looks fine"] {
    expect ask(line) == "error: bad command\n"
  }

  expect ask("retest 1234 44 Stray") == "error: not listed\n"
  expect ask("skip 1234 2 Too high") == "error: not silent\n"
  expect read_results() == before

  restart_after(kill)
  expect read_results() == before
  expect ask("record") == """
    account,zone,label,attempt,status,activations,restores,first_activation,last_restore,retest_reason,skip_reason
    1234,001,"Lobby smoke, east",1,passed,1,1,2027-01-06T12:02:00Z,2027-01-06T12:02:05Z,,
    1234,001,"Lobby smoke, east",2,passed,2,2,2027-01-06T12:08:00Z,2027-01-06T12:09:05Z,"New head, type ""B""\",
    1234,002,Pull station,1,unfinished,2,1,2027-01-06T12:00:00Z,2027-01-06T12:00:10Z,,
    1234,002,Pull station,2,passed,1,1,2027-01-06T12:01:00Z,2027-01-06T12:01:05Z,Pulled twice,
    1234,003,Attic heat,1,skipped,0,0,,,,Room locked
    1234,044,,1,unlisted,1,0,2027-01-06T12:02:10Z,,,

    """

  zone_sends(3, 1110, 11, "12:10:00")
  expect table_rows()[0]
    == "unfinished|1234|003|Attic heat|1|0|2027-01-06T12:10:00Z|needs restore 1 x 3110"
  expect summary() == "2 of 3 passed, 1 unfinished, 0 silent, 1 unlisted"
  expect record_rows_of(3) == ["1234,003,Attic heat,1,unfinished,1,0,2027-01-06T12:10:00Z,,,"]

  start_with(shorter, fire_only)
  expect table_rows()[1] == "unlisted|1234|002||3|2|2027-01-06T12:01:05Z|needs restore 1 x 3110"
  start_with(whole, fire_only)
  expect table_rows()[3] == pull_station
}

test "a walk goes on with a code for each device, and is judged by the list at each start" {
  walk_through(:device_codes)
}

fn give_devices_codes() {
  coded = """
    account,zone,label,code
    1234,1,"Lobby smoke, east",1110
    1234,2,Pull station,1115
    1234,3,Attic heat,
    1234,4,Kitchen heat,1110

    """
  uncoded = coded.lines().map(line => line.cut_last(',').0).join("\n")

  start_with(coded, both_codes)
  expect summary() == "1 of 4 passed, 2 unfinished, 1 silent, 1 unlisted"
  expect table_rows() == [
    "unfinished|1234|002|Pull station|1|1|2027-01-06T12:01:05Z|attempt 2; expected 1115, sent 1110",
    "unfinished|1234|003|Attic heat|1|0|2027-01-06T12:10:00Z|needs restore 1 x 3110",
    "silent|1234|004|Kitchen heat|0|0|-|",
    "unlisted|1234|044||1|0|2027-01-06T12:02:10Z|needs restore 1 x 3110",
    "passed|1234|001|Lobby smoke, east|2|2|2027-01-06T12:09:05Z|attempt 2",
  ]

  zone_sends(2, 1115, 12, "12:11:00")
  expect row_of(2).note == "attempt 2; needs restore 1 x 3115"
  zone_sends(2, 3115, 13, "12:11:05")
  expect row_of(2).whole() == "passed|1234|002|Pull station|2|2|2027-01-06T12:11:05Z|attempt 2"

  zone_sends(3, 3110, 14, "12:12:00")
  expect row_of(3).status == "passed"
  expect ask("retest 1234 3 Moved") == "ok: attempt 2\n"
  zone_sends(3, 1115, 15, "12:13:00")
  zone_sends(3, 3115, 16, "12:13:05")
  expect row_of(3).status == "passed"

  zone_sends(4, 1115, 17, "12:14:00")
  zone_sends(4, 3115, 18, "12:14:05")
  expect row_of(4).whole()
    == "unfinished|1234|004|Kitchen heat|1|1|2027-01-06T12:14:05Z|expected 1110, sent 1115"
  expect ask("skip 1234 4 Wrong type") == "error: not silent\n"

  expect ask("retest 1234 4 Reprogrammed") == "ok: attempt 2\n"
  zone_sends(4, 1110, 19, "12:15:00")
  zone_sends(4, 3110, 20, "12:15:05")
  expect row_of(4).status == "passed"
  expect record_rows_of(4).join("\n") == """
    1234,004,Kitchen heat,1,unfinished,1,1,2027-01-06T12:14:00Z,2027-01-06T12:14:05Z,,
    1234,004,Kitchen heat,2,passed,1,1,2027-01-06T12:15:00Z,2027-01-06T12:15:05Z,Reprogrammed,
    """

  send_sigterm()
  for code in ["3110", "1120", "110", "smoke"] {
    mistaken = coded.replace("heat,1110", "heat,{code}")
    expect complaint_about(mistaken, both_codes).contains("account 1234 zone 4 has a code")
  }

  start_with(uncoded, both_codes)
  expect summary() == "4 of 4 passed, 0 unfinished, 0 silent, 1 unlisted"
  expect ask("record").contains("\n1234,004,Kitchen heat,1,passed,")
}

test "a device is unfinished until each alarm has a restore that follows it in all three ways" {
  walk_through(:misnumbered_restores)
}

// This leaves all five devices passed.
fn send_misnumbered_restores() {
  start_with(five_devices, both_codes)
  zone_sends(1, 3110, 50, "12:16:00", account: "5678")
  zone_sends(1, 1110, 2, "12:16:05", account: "5678")
  zone_sends(1, 3110, 1, "12:16:10", account: "5678")
  expect summary() == "4 of 5 passed, 1 unfinished, 0 silent, 1 unlisted"
  expect row_of(1, "5678").note == "needs restore 1 x 3110 (its reports are numbered out of order)"
  expect ask("record").contains(
    "\n5678,001,Garage smoke,1,unfinished,1,2,2027-01-06T12:16:05Z,2027-01-06T12:16:10Z,,\n"
  )

  zone_sends(1, 3110, 3, "12:16:15", account: "5678")
  expect summary() == all_passed
  zone_sends(1, 1110, 4, "12:17:00", account: "5678")
  zone_sends(1, 1110, 6, "12:17:05", account: "5678")
  zone_sends(1, 3110, 7, "12:17:10", account: "5678")
  zone_sends(1, 3110, 5, "12:17:15", account: "5678")
  expect table_rows()[5] == "passed|5678|001|Garage smoke|3|5|2027-01-06T12:17:15Z|"
}

// The five devices, with a fourth column that has 1115 for the last.
fn four_column_list(header: Str) -> Text {
  "{header}\n{five_devices.lines()[1..].join(",\n")},1115\n"
}

test "a walk is judged by its code column, however the headings are written" {
  header =
    each("account,zone,label,Code", "Account,ZONE,Label,CODE", "account,zone,label,code\u{a0}")
  walk_through(:misnumbered_restores, () => {
    others = copy table_rows()[..5]
    expect start_and_list_ignored(four_column_list(header), both_codes) == []
    expect table_rows()[0]
      == "unfinished|5678|001|Garage smoke|3|5|2027-01-06T12:17:15Z|expected 1115, sent 1110"
    expect table_rows()[1..] == others
  })
}

test "codes under any other heading are ignored, and the inspector is told" {
  walk_through(:misnumbered_restores, () => {
    expect start_and_list_ignored(four_column_list("account,zone,label,event code"), both_codes)
      == [`"event code"`]
    expect summary() == all_passed
  })
}

test "it won't start with a heading twice, or with ditto marks" {
  (mistaken, complaint) = each<(Text, Text)>(
    ("account,zone,code,Code\n5678,1,,1115\n", "two columns have the heading code"),
    (five_devices.replace("Pull station", `"`).replace("Attic heat", `"`), "line 3 "),
    (
      "account,zone,label,floor\n1234,1,Lobby smoke,First\n"
        + "1234,2,Pull station,\"\n1234,3,Attic heat,\"\n",
      "line 3 ",
    ),
  )
  walk_through(:misnumbered_restores, () => {
    send_sigterm()
    expect complaint_about(mistaken, both_codes).contains(complaint)
  })
}

test "it starts with CRLF, a quoted comma and a doubled quote in the list" {
  quoted = five_devices.replace("Pull station", `"Riser, 6"" valve"`).replace("\n", "\r\n")
  walk_through(:misnumbered_restores, () => {
    expect start_and_list_ignored(quoted, both_codes) == []
    expect row_of(2).label == `Riser, 6" valve` and summary() == all_passed
  })
}

test "a frame with a byte that isn't UTF-8 is answered and logged by where that byte is" {
  duh = frame.wrap(`"DUH"0021L0#1234[]`)
  walk_through(:misnumbered_restores, () => {
    before = read_results()
    expect send_latin1(
      `"ADM-CID"0021L0#1234[1110 01 001][IEntrée]_12:18:00,01-06-2027`,
      "it has extended data",
    ) == duh
    expect send_latin1(
      `"SIA-DCS"0021L0#1234[Nri1/FA001^Entrée^]_12:18:00,01-06-2027`,
      "it isn't unencrypted ADM-CID",
    ) == duh
    expect send_latin1(`"ADM-CID"0021L0#1234[1110 01 00é]_12:18:00,01-06-2027`, "its payload")
      == duh
    expect send_latin1(`"ADM-CID"0021L0#1234[1110 01 001]_12:18:00,01-06-202é`, "its timestamp")
      .contains(`"NAK"0000R0L0A0[]_`)
    expect send_latin1(`"ADM-CID"0021L0#123é[1110 01 001]_12:18:00,01-06-2027`, "its header") == ""
    expect read_results() == before
  })
}

// Sends a body in Latin-1, expects it to be refused for this reason, and returns the reply.
fn send_latin1(body: Str, reason: Str) -> Text {
  since = checkpoint()
  reply = send("panel", chunk_of(body.char_list().map(char => u8(Int(char)))) + ['\r'])
  expect since.was_logged("refused a frame: {reason}")
  reply
}

test "a device that a corrected clock holds back says so, and passes after a retest" {
  walk_through(:corrected_clock)
}

fn correct_the_panels_clock() {
  zone_sends(4, 1110, 21, "12:20:39")
  zone_sends(4, 3110, 22, "12:20:03")
  expect row_of(4).whole()
    == "unfinished|1234|004|Kitchen heat|2|2|2027-01-06T12:20:03Z|"
      + "attempt 2; needs restore 1 x 3110 (its reports are stamped out of order)"

  expect ask("retest 1234 4 Clock corrected") == "ok: attempt 3\n"
  zone_sends(4, 1110, 23, "12:20:10")
  zone_sends(4, 3110, 24, "12:20:15")
  expect summary() == all_passed
}

test "partitions and lines that share an account and zone are one device" {
  walk_through(:shared_zone)
}

fn send_on_two_lines() {
  expect send("panel", frame.wrap(`"ADM-CID"0008L1#5678[1110 01 001]_12:21:00,01-06-2027`))
    == frame.wrap(`"ACK"0008L1#5678[]`)
  expect send("panel", frame.wrap(`"ADM-CID"0009L2#5678[3110 02 001]_12:21:05,01-06-2027`))
    == frame.wrap(`"ACK"0009L2#5678[]`)

  since = checkpoint()
  expect send("panel", frame.wrap(`"ADM-CID"0009R7L3#5678[3110 02 001]_12:21:05,01-06-2027`))
    == frame.wrap(`"ACK"0009R7L3#5678[]`)
  expect since.output() == "account 5678 zone 001 code 3110: repeat\n"
  expect row_of(1, "5678").brief() == "passed 4 6"
}

test "a user's number is taken for a zone's, in the table but not in the record" {
  walk_through(:user_number)
}

fn send_an_opening() {
  before = ask("record")
  zone_sends(1, 1401, 25, "12:22:00")
  expect row_of(1).whole() == "passed|1234|001|Lobby smoke, east|2|2|2027-01-06T12:22:00Z|attempt 2"
  expect ask("record") == before
}

test "after a retest, an alarm that was never restored shows only in the record" {
  walk_through(:forgotten_alarm)
}

// This leaves Attic heat skipped, and the other four passed.
fn retest_while_in_alarm() {
  zone_sends(3, 1115, 26, "12:23:00")
  expect ask("retest 1234 3 Stuck") == "ok: attempt 3\n"
  expect ask("skip 1234 3 Isolated") == "ok: skipped\n"
  expect summary() == "4 of 5 passed, 0 unfinished, 0 silent, 1 unlisted, 1 skipped"
  expect row_of(3).note == "attempt 3; Isolated"
  expect record_rows_of(3).last_items(2) == [
    "1234,003,Attic heat,2,unfinished,2,1,2027-01-06T12:13:00Z,2027-01-06T12:13:05Z,Moved,",
    "1234,003,Attic heat,3,skipped,0,0,,,Stuck,Isolated",
  ]
}

test "a command's zone is any spelling of a whole number, but its account keeps its zeros" {
  walk_through(:forgotten_alarm, () => {
    for zone in ["0003", "+3", "3.0"] { expect ask("skip 1234 {zone} Isolated") == "ok: skipped\n" }

    for zone in [`"3"`, "3,4"] {
      expect ask("skip 1234 {zone} Isolated") == "error: bad command\n"
    }

    expect ask("skip 01234 3 Isolated") == "error: not listed\n"
  })
}

test "a second receiver can't have the first one's data folder, or any of its ports" {
  first = "{arguments} {both_codes}"
  on_free_ports = first.replace("8090", "7000").replace("9001", "7001").replace("9002", "7002")
  on_new_folder = on_free_ports.replace("--data data", "--data other")
  walk_through(:forgotten_alarm, () => {
    before = read_results()
    expect run_command(on_free_ports).exit_code == 3
    for (free, taken) in [("7000", "8090"), ("7001", "9001"), ("7002", "9002")] {
      expect run_command(on_new_folder.replace(free, taken)).exit_code == 1
    }

    expect read_results() == before
  })
}

test "a byte order mark, quoted headings and a blank line change only the list's line numbers" {
  exported = five_devices.replace("account,zone,label", "\u{feff}\"Account\",\"Zone\",\"Label\"\n")
  walk_through(:forgotten_alarm, () => {
    before = read_results()
    send_sigterm()
    mistaken = exported.replace("1234,3,", "1234,1000,")
    expect complaint_about(mistaken, both_codes).contains("zone: must be 0 to 999, on line 5")

    since = checkpoint()
    expect start_and_list_ignored(exported, both_codes) == []
    expect since.output().starts_with("testing 5 devices, with 38 reports already saved\n")
    expect read_results() == before
  })
}

test "a device may stay unfinished if its timestamps and numbers are both out of order" {
  walk_through(:forgotten_alarm, () => {
    zone_sends(1, 1110, 10, "12:24:00", account: "5678")
    zone_sends(1, 1110, 11, "12:24:20", account: "5678")
    zone_sends(1, 3110, 13, "12:24:10", account: "5678")
    zone_sends(1, 3110, 12, "12:24:30", account: "5678")
    expect row_of(1, "5678").brief()
      == "unfinished 6 8 needs restore 1 x 3110 (its reports are numbered out of order)"
  })
}
