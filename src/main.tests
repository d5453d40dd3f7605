// These tests run the real main on a simulated network, disk and clock.
import tasks
import server/scenarios {
  checkpoint, close, connect_to, kill, move_clock, power_loss, run_command, send_sigterm,
  set_disk_fault, start, stored_rows, wait, write_bytes, write_file,
}
import ./frame
import ./helpers { chunk_of }
import ./scenes {
  ack, arguments, ask, complaint_about, control_port, read_results, restart_after, send,
  start_and_list_ignored, start_with, summary, two_devices, with_machine, with_receiver,
}
import ./shown { row_in, rows_in, ShownRow }
import ./timestamp

with scenarios

// The frame in which panel 1234 reports an event, such as "1110 01 001".
fn report(sequence: Int, event: Str, clock_error: Duration = 0s) -> Text {
  sent_at = timestamp.format(Clock.now() + clock_error)
  frame.wrap("\"ADM-CID\"{sequence.zero_pad(4)}L0#1234[#1234|{event}]{sent_at}")
}

fn saved_count() -> Int { stored_rows("entries").size }

test "a walk test can be followed as it goes, and its results are printed at the end" {
  with_receiver(() => {
    since = checkpoint()
    expect summary() == "0 of 2 passed, 0 unfinished, 2 silent, 0 unlisted"
    expect send("panel", report(1, "1110 01 001")) == ack(1)
    expect summary() == "0 of 2 passed, 1 unfinished, 1 silent, 0 unlisted"
    expect send("panel", report(2, "3110 01 001")) == ack(2)
    expect send("panel", report(2, "3110 01 001")) == ack(2)
    expect send("panel", report(3, "1110 01 009")) == ack(3)
    expect summary() == "1 of 2 passed, 0 unfinished, 1 silent, 1 unlisted"

    last_results = read_results()
    send_sigterm()
    expect since.exit_codes() == [0]
    expect since.output().contains(
      "account 1234 zone 001 code 3110: counted\naccount 1234 zone 001 code 3110: repeat\n"
    )
    expect since.output().ends_with(last_results)
  })
}

test "neither a repeated restore nor a refused one finishes a device, even after a restart" {
  with_receiver(() => {
    expect send("panel", report(1, "1110 01 001") + report(2, "1110 01 001")) == ack(1) + ack(2)
    expect send("panel", report(3, "3110 01 001")) == ack(3)
    restart_after(power_loss)

    expect send("again", report(3, "3110 01 001")) == ack(3)
    expect send("again", report(4, "3110 01 002").replace("002]", "001]")) == ""
    expect send("again", report(4, "3110 01 001", clock_error: 1m)).contains("NAK")
    expect summary() == "0 of 2 passed, 1 unfinished, 1 silent, 0 unlisted"

    expect send("again", report(4, "3110 01 001")) == ack(4)
    expect summary() == "1 of 2 passed, 0 unfinished, 1 silent, 0 unlisted"
  })
}

test "reports are saved and acknowledged, however the stream is split" {
  with_receiver(() => {
    first = report(1, "1110 01 001")
    expect send("panel", first[..20]) == ""
    expect send("panel", first[20..] + report(2, "3110 01 001")) == ack(1) + ack(2)
    expect saved_count() == 2
  })
}

test "a damaged frame gets no reply, and doesn't spoil the next" {
  with_receiver(() => {
    good = report(1, "1110 01 001")
    expect send("panel", good.replace("001]", "002]")) == ""
    expect send("panel", good.replace("001]", "01]")) == ""
    expect saved_count() == 0
    expect send("panel", good[..20] + good) == ack(1)
  })
}

test "link tests and unsupported messages are answered, and aren't evidence" {
  with_receiver(() => {
    expect send("panel", frame.wrap(`"NULL"0001L0#1234[#1234|1110 01 001]`)) == ack(1)
    expect send("panel", frame.wrap(`"SIA-DCS"0002L0#1234[#1234|1110 01 001]`))
      == frame.wrap(`"DUH"0002L0#1234[]`)
    expect saved_count() == 0
  })
}

test "the inspector's tolerance and --allow-untimed decide what counts" {
  (flags, counts_untimed, counts_late) =
    each(("", false, false), ("--allow-untimed", true, false), ("--tolerance 2m", false, true))
  with_receiver(flags, () => {
    untimed = frame.wrap(`"ADM-CID"0001L0#1234[#1234|1110 01 001]`)
    expect (send("panel", untimed) == ack(1)) == counts_untimed
    expect (send("panel", report(2, "1110 01 002", clock_error: -110s)) == ack(2)) == counts_late
    expect send("panel", report(3, "1110 01 002", clock_error: -125s)).contains("NAK")
    expect saved_count() == [counts_untimed, counts_late].count(counts => counts)
  })
}

test "a report that can't be saved isn't acknowledged" {
  with_receiver(() => {
    set_disk_fault(:full)
    expect send("panel", report(1, "1110 01 001")) == ""
    set_disk_fault(:ok)
    expect send("panel", report(1, "1110 01 001")) == ack(1)
    expect saved_count() == 1
  })
}

test "a panel with a wrong clock is told the time, and counts once it has corrected it" {
  with_receiver(() => {
    reply = send("panel", report(1, "1110 01 001", clock_error: each(-45s, 45s)))
    expect reply.contains(`"NAK"0000R0L0A0[]_`)
    expect saved_count() == 0
    expect send("panel", report(1, "1110 01 001", clock_error: -35s)) == ack(1)
    expect saved_count() == 1
  })
}

test "a repeat is acknowledged again and counted once, even after a power failure" {
  with_receiver(() => {
    alarm = report(1, "1110 01 001")
    expect send("panel", alarm + alarm) == ack(1) + ack(1)

    restart_after(power_loss)
    expect send("again", alarm) == ack(1)
    expect send("again", report(1, "1110 01 001")) == ack(1)
    expect saved_count() == 1
  })
}

test "copies that arrive at once on several connections are counted once" {
  with_receiver(() => {
    alarm = report(1, "1110 01 001")
    replies = simulate(only: [], () => tasks.map_index(3, i => send("path-{i}", alarm)))
    expect replies == [ack(1), ack(1), ack(1)]
    expect saved_count() == 1
  })
}

// This runs many times, with a crash, a power loss or a bad disk at each write and sync in turn.
test "whatever fails, an acknowledged report is kept, and its resend is counted once" {
  with_receiver(() => {
    reply = simulate(() => send("panel", report(1, "1110 01 001")))
    close("panel")
    restart_after(power_loss)
    if reply != "" { expect reply == ack(1) and saved_count() == 1 }

    expect send("panel", report(1, "1110 01 001")) == ack(1)
    expect saved_count() == 1
  })
}

test "it won't start with a bad list, codes or tolerance" {
  (mistake, complaint) = each(
    (arguments.replace("list.csv", "missing.csv"), "can't use the list of devices"),
    (arguments.replace("list.csv", "empty.csv"), "it has no devices"),
    (arguments.replace(" --codes 1110:3110", ""), "at least once"),
    ("{arguments} --codes 1111:3110", "can't use a code twice"),
    ("{arguments} --codes FA:FR", "such as 1110:3110"),
    ("{arguments} --tolerance 0s", "at least 1s"),
  )
  with_machine(() => {
    write_file("list.csv", two_devices)
    write_file("empty.csv", "account,zone\n")
    outcome = run_command(mistake)
    expect outcome.exit_code == 2 and outcome.stderr.contains(complaint)
  })
}

test "a restore that's resent long after the next alarm doesn't pass the device" {
  with_receiver(() => {
    expect send("panel", report(1, "1110 01 001")) == ack(1)
    expect send("panel", report(2, "3110 01 001")) == ack(2)
    expect send("panel", report(3, "1110 01 001")) == ack(3)
    wait(each(1m, 6m, 3h))
    restart_after(power_loss)

    expect send("again", report(2, "3110 01 001")) == ack(2)
    expect summary() == "0 of 2 passed, 1 unfinished, 1 silent, 0 unlisted"

    expect send("again", report(4, "3110 01 001")) == ack(4)
    expect summary() == "1 of 2 passed, 0 unfinished, 1 silent, 0 unlisted"
  })
}

test "a restore that was overtaken by the next alarm doesn't pass the device" {
  with_receiver(() => {
    // The restore's first copy is damaged, and its resend has a new timestamp or the alarm's own.
    restore = report(1, "3110 01 001")
    alarm = report(2, "1110 01 001")
    expect send("panel", restore.replace("001]", "002]") + alarm) == ack(2)
    expect send("panel", each(restore, report(1, "3110 01 001"))) == ack(1)
    expect summary() == "0 of 2 passed, 1 unfinished, 1 silent, 0 unlisted"

    expect send("panel", report(3, "3110 01 001")) == ack(3)
    expect summary() == "1 of 2 passed, 0 unfinished, 1 silent, 0 unlisted"
  })
}

test "a resend whose timestamp has gone stale is acknowledged again, and counted once" {
  with_receiver(() => {
    alarm = report(1, "1110 01 001")
    expect send("panel", alarm) == ack(1)
    wait(1m)
    expect send("panel", alarm) == ack(1)
    expect saved_count() == 1
  })
}

type Which = Int where 0 <= it <= 3
type Step = report(number: Which, is_trip: Bool, clock: Which) | resend(which: u8) | pause | restart

test "a panel's last acknowledged copy of a report is acknowledged whenever it's resent" (
  steps: List<Step>,
) {
  with_receiver(() => {
    var acknowledged = Map<(Int, Bool), Text>()
    for at, step in steps.first_items(12) {
      saved_before = saved_count()
      match step {
        :report(number, is_trip, clock) => {
          // A frame from a wrong clock is refused, however like an earlier report it is.
          clock_error = [0s, 0s, -24h, 24h][clock]
          sent = report(number, if is_trip { "1110 01 001" } else { "3110 01 001" }, clock_error)
          reply = send("panel-{at}", sent)
          if clock_error == 0s {
            expect reply == ack(number)
            acknowledged[(number, is_trip)] = sent
          } else {
            expect reply.contains("NAK") and saved_count() == saved_before
          }
        }
        :resend(which) => {
          if acknowledged.is_empty() { continue }
          chosen = acknowledged.entry_list()[Int(which) % acknowledged.size]
          expect send("panel-{at}", chosen.value) == ack(chosen.key.0)
          expect saved_count() == saved_before
        }
        :pause => wait(3m)
        :restart => restart_after(power_loss)
      }
    }
  })
}

test "a connection to the control port gives one command, which has to be a whole line" {
  with_receiver(control_port, () => {
    connect_to("dropped", 9002)
    expect send("dropped", "skip 1234 2 Cut sh") == ""
    close("dropped")

    connect_to("split", 9002)
    expect send("split", "skip 1234 1 Lo") == ""
    reply = write_bytes("split", "cked\r\nskip 1234 2 Second\n", 2s)
    expect reply.bytes().utf8_lossy() == "ok: skipped\n" and reply.is_closed()
    expect summary() == "0 of 2 passed, 0 unfinished, 1 silent, 0 unlisted, 1 skipped"
  })
}

test "a command that can't be saved changes nothing, and any other refusal comes first" {
  with_receiver(control_port, () => {
    expect send("panel", report(1, "1110 01 001")) == ack(1)
    before = read_results()
    set_disk_fault(:full)
    expect ask("retest 1234 1 Mended") == "error: not saved\n"
    expect ask("skip 1234 2 Locked") == "error: not saved\n"
    expect ask("skip 1234 3 Locked") == "error: not listed\n"
    expect ask("skip 1234 1 Locked") == "error: not silent\n"
    expect ask("retest 1234 2 Mended") == "error: nothing to retest\n"
    expect read_results() == before

    set_disk_fault(:ok)
    restart_after(kill)
    expect read_results() == before
    expect ask("retest 1234 1 Mended") == "ok: attempt 2\n"
  })
}

test "a command that may or may not have been saved gets no answer" {
  with_receiver(control_port, () => {
    set_disk_fault(:error)
    connect_to("control", 9002)
    reply = write_bytes("control", "skip 1234 2 Locked\n", 2s)
    expect reply.bytes().is_empty() and reply.is_closed()
  })
}

// This runs many times, with a crash, a power loss or a bad disk at each write and sync in turn.
test "whatever fails, a command that got ok is kept, and one that got an error isn't" {
  set_time_limit(120s)
  with_receiver(control_port, () => {
    (line, ok, note) = each(
      ("retest 1234 1 Mended", "ok: attempt 2\n", "attempt 2"),
      ("skip 1234 2 Locked", "ok: skipped\n", "Locked"),
    )
    expect send("panel", report(1, "1110 01 001")) == ack(1)
    answer = simulate(() => ask(line))
    if each(true, false) { power_loss() } else { kill() }
    start_with(two_devices)  // It needn't have a control port now.

    expect saved_count() == 1
    if answer != "" {
      expect answer == if read_results().contains(note) { ok } else { "error: not saved\n" }
    }
  })
}

test "commands and a report that arrive at once take effect one at a time" {
  with_receiver(control_port, () => {
    expect send("panel", report(1, "1110 01 001")) == ack(1)
    restore = report(2, "3110 01 001")
    replies = simulate(only: [], () => tasks.map_index(4, i => {
      if i == 0 { send("path", restore) } else { ask("retest 1234 1 Mended", "control-{i}") }
    }))

    // A second retest is accepted only if the restore came between the two.
    expect replies[0] == ack(2) and saved_count() == 2
    answers = replies[1..].filter(answer => answer != "error: nothing to retest\n").sorted()
    expect answers
      == if read_results().contains("attempt 3") {
        ["ok: attempt 2\n", "ok: attempt 3\n"]
      } else {
        ["ok: attempt 2\n"]
      }

    expect summary().starts_with("0 of 2 passed")
  })
}

test "the record is sent on the control port" {
  with_receiver(control_port, () => {
    expect ask("skip 1234 2 Locked") == "ok: skipped\n"
    expect ask("record").ends_with("\n1234,002,Stair pull station,1,skipped,0,0,,,,Locked\n")
  })
}

// The table's rows, with a | between cells.
fn table_rows() -> List<Text> { rows_in(read_results()).map(row => row.whole()) }

// A panel sends a report that's stamped with this time on 6 January 2027, and gets its ACK.
fn zone_sends(zone: Int, code: Int, sequence: Int, time: Str, account: Str = "1234") {
  event = "{code} 01 {zone.zero_pad(3)}"
  body = "\"ADM-CID\"{sequence.zero_pad(4)}L0#{account}[#{account}|{event}]_{time},01-06-2027"
  expect send("panel", frame.wrap(body)) == ack(sequence, account)
  close("panel")
}

const fire_only = "{control_port} --tolerance 1h"
const both_codes = "{fire_only} --codes 1115:3115"

fn begin_walk(list: Str) {
  start_with(list, fire_only)
  ten_past_noon = timestamp.parse("_12:10:00,01-06-2027") else panic("that's a timestamp")
  move_clock(ten_past_noon - Clock.now())
}

test "a walk with retests and a skip gives its record, and outlasts a crash and a change of list" {
  shorter = "account,zone,label\n1234,1,\"Lobby smoke, east\"\n1234,3,Attic heat\n"
  whole = shorter.replace("1234,3", "1234,2,Pull station\n1234,3")
  with_machine(() => {
    begin_walk(whole)
    zone_sends(2, 1110, 1, "12:00:00")
    zone_sends(2, 1110, 2, "12:00:05")
    zone_sends(2, 3110, 3, "12:00:10")
    expect table_rows()[0].starts_with("unfinished|1234|002|")
    expect ask("retest 1234 2 Pulled twice") == "ok: attempt 2\n"
    expect table_rows()[1] == "silent|1234|002|Pull station|0|0|-|attempt 2"
    expect ask("retest 1234 2 Pulled twice") == "error: nothing to retest\n"

    zone_sends(2, 1110, 2, "12:00:05")
    zone_sends(2, 3110, 3, "12:00:10")
    expect table_rows()[1] == "silent|1234|002|Pull station|0|0|-|attempt 2"
    zone_sends(2, 1110, 4, "12:01:00")
    zone_sends(2, 3110, 5, "12:01:05")
    pull_station = "passed|1234|002|Pull station|1|1|2027-01-06T12:01:05Z|attempt 2"
    expect table_rows()[2] == pull_station

    zone_sends(1, 1110, 6, "12:02:00")
    zone_sends(1, 3110, 7, "12:02:05")
    expect table_rows()[1].starts_with("passed|1234|001|")
    zone_sends(44, 1110, 8, "12:02:10")
    expect ask(`retest 1234 001 New head, type "B"`) == "ok: attempt 2\n"
    zone_sends(1, 1110, 6, "12:08:00")
    zone_sends(1, 3110, 7, "12:08:05")
    lobby = "1234|001|Lobby smoke, east"
    expect table_rows()[0]
      == "unfinished|{lobby}|1|1|2027-01-06T12:08:05Z|attempt 2; needs a new activation"
    zone_sends(1, 1110, 9, "12:09:00")
    zone_sends(1, 3110, 10, "12:09:05")
    expect table_rows()[2] == "passed|{lobby}|2|2|2027-01-06T12:09:05Z|attempt 2"

    expect ask("skip 1234 3 No ladder") == "ok: skipped\n"
    expect ask("skip 1234 3 Room locked") == "ok: skipped\n"
    expect summary() == "2 of 3 passed, 0 unfinished, 0 silent, 1 unlisted, 1 skipped"
    expect table_rows().map(row => row.split('|').list()[2]).join(" ") == "044 003 001 002"
    expect table_rows()[1] == "skipped|1234|003|Attic heat|0|0|-|Room locked"

    before = read_results()
    for line in ["retest 1234 2", "skip 1234 1000 Typo", "pass 1234 3 Looks fine"] {
      expect ask(line) == "error: bad command\n"
    }

    expect ask("retest 1234 44 Stray") == "error: not listed\n"
    expect ask("skip 1234 2 Too high") == "error: not silent\n"
    expect read_results() == before

    restart_after(kill)
    expect read_results() == before
    expect ask("record") == """
      account,zone,label,attempt,status,activations,restores,first_activation,last_restore,retest_reason,skip_reason
      1234,001,"Lobby smoke, east",1,passed,1,1,2027-01-06T12:02:00Z,2027-01-06T12:02:05Z,,
      1234,001,"Lobby smoke, east",2,passed,2,2,2027-01-06T12:08:00Z,2027-01-06T12:09:05Z,"New head, type ""B""\",
      1234,002,Pull station,1,unfinished,2,1,2027-01-06T12:00:00Z,2027-01-06T12:00:10Z,,
      1234,002,Pull station,2,passed,1,1,2027-01-06T12:01:00Z,2027-01-06T12:01:05Z,Pulled twice,
      1234,003,Attic heat,1,skipped,0,0,,,,Room locked
      1234,044,,1,unlisted,1,0,2027-01-06T12:02:10Z,,,

      """

    zone_sends(3, 1110, 11, "12:10:00")
    expect table_rows()[0]
      == "unfinished|1234|003|Attic heat|1|0|2027-01-06T12:10:00Z|needs restore 1 x 3110"
    expect summary() == "2 of 3 passed, 1 unfinished, 0 silent, 1 unlisted"
    expect ask("record").lines()[5]
      == "1234,003,Attic heat,1,unfinished,1,0,2027-01-06T12:10:00Z,,,"

    start_with(shorter, fire_only)
    expect table_rows()[1] == "unlisted|1234|002||3|2|2027-01-06T12:01:05Z|needs restore 1 x 3110"
    start_with(whole, fire_only)
    expect table_rows()[3] == pull_station
  })
}

// This leaves the data folder as the test above does.
fn repeat_walk_with_retests() {
  zone_sends(2, 1110, 1, "12:00:00")
  zone_sends(2, 1110, 2, "12:00:05")
  zone_sends(2, 3110, 3, "12:00:10")
  expect ask("retest 1234 2 Pulled twice") == "ok: attempt 2\n"
  zone_sends(2, 1110, 4, "12:01:00")
  zone_sends(2, 3110, 5, "12:01:05")
  zone_sends(1, 1110, 6, "12:02:00")
  zone_sends(1, 3110, 7, "12:02:05")
  zone_sends(44, 1110, 8, "12:02:10")
  expect ask(`retest 1234 001 New head, type "B"`) == "ok: attempt 2\n"
  zone_sends(1, 1110, 6, "12:08:00")
  zone_sends(1, 3110, 7, "12:08:05")
  zone_sends(1, 1110, 9, "12:09:00")
  zone_sends(1, 3110, 10, "12:09:05")
  expect ask("skip 1234 3 Room locked") == "ok: skipped\n"
  zone_sends(3, 1110, 11, "12:10:00")
}

fn row_of(zone: Int, account: Str = "1234") -> ShownRow { row_in(read_results(), zone, account) }

test "a walk goes on with a code for each device, and is judged by the list at each start" {
  coded = """
    account,zone,label,code
    1234,1,"Lobby smoke, east",1110
    1234,2,Pull station,1115
    1234,3,Attic heat,
    1234,4,Kitchen heat,1110

    """
  uncoded = coded.lines().map(line => line.cut_last(',').0).join("\n")
  mistaken = coded.replace("heat,1110", "heat,{each("3110", "1120", "110", "smoke")}")
  with_machine(() => {
    begin_walk(uncoded)
    repeat_walk_with_retests()

    start_with(coded, both_codes)
    expect summary() == "1 of 4 passed, 2 unfinished, 1 silent, 1 unlisted"
    expect table_rows() == [
      "unfinished|1234|002|Pull station|1|1|2027-01-06T12:01:05Z|attempt 2; expected 1115, sent 1110",
      "unfinished|1234|003|Attic heat|1|0|2027-01-06T12:10:00Z|needs restore 1 x 3110",
      "silent|1234|004|Kitchen heat|0|0|-|",
      "unlisted|1234|044||1|0|2027-01-06T12:02:10Z|needs restore 1 x 3110",
      "passed|1234|001|Lobby smoke, east|2|2|2027-01-06T12:09:05Z|attempt 2",
    ]

    zone_sends(2, 1115, 12, "12:11:00")
    expect row_of(2).note == "attempt 2; needs restore 1 x 3115"
    zone_sends(2, 3115, 13, "12:11:05")
    expect row_of(2).whole() == "passed|1234|002|Pull station|2|2|2027-01-06T12:11:05Z|attempt 2"

    zone_sends(3, 3110, 14, "12:12:00")
    expect row_of(3).status == "passed"
    expect ask("retest 1234 3 Moved") == "ok: attempt 2\n"
    zone_sends(3, 1115, 15, "12:13:00")
    zone_sends(3, 3115, 16, "12:13:05")
    expect row_of(3).status == "passed"

    zone_sends(4, 1115, 17, "12:14:00")
    zone_sends(4, 3115, 18, "12:14:05")
    expect row_of(4).whole()
      == "unfinished|1234|004|Kitchen heat|1|1|2027-01-06T12:14:05Z|expected 1110, sent 1115"
    expect ask("skip 1234 4 Wrong type") == "error: not silent\n"

    expect ask("retest 1234 4 Reprogrammed") == "ok: attempt 2\n"
    zone_sends(4, 1110, 19, "12:15:00")
    zone_sends(4, 3110, 20, "12:15:05")
    expect row_of(4).status == "passed"
    expect ask("record").lines().filter(line => line.starts_with("1234,004,")).join("\n") == """
      1234,004,Kitchen heat,1,unfinished,1,1,2027-01-06T12:14:00Z,2027-01-06T12:14:05Z,,
      1234,004,Kitchen heat,2,passed,1,1,2027-01-06T12:15:00Z,2027-01-06T12:15:05Z,Reprogrammed,
      """

    expect complaint_about(mistaken, both_codes).contains("account 1234 zone 4 has a code")

    start_with(uncoded, both_codes)
    expect summary() == "4 of 4 passed, 0 unfinished, 0 silent, 1 unlisted"
    expect ask("record").contains("\n1234,004,Kitchen heat,1,passed,")
  })
}

test "every other column that has a heading is named at the start" {
  (others, named) = each<(Text, List<Text>)>(
    ("Label, CODE\u{a0}", []),
    (",, , ,\u{a0}", []),
    ("event code,,codes", [`"event code"`, "codes"]),
    ("Notes,notes,notes", ["Notes", "notes", "notes"]),
  )
  wide = "account,{others},zone\n1234,{",".repeat(others.count(","))},1\n"
  with_machine(() => {
    expect start_and_list_ignored(wide) == named
    expect summary() == "0 of 1 passed, 0 unfinished, 1 silent, 0 unlisted"
  })
}

// After `repeat_walk_with_retests`, this leaves the data folder as the walk with codes does.
fn repeat_walk_with_codes() {
  zone_sends(2, 1115, 12, "12:11:00")
  zone_sends(2, 3115, 13, "12:11:05")
  zone_sends(3, 3110, 14, "12:12:00")
  expect ask("retest 1234 3 Moved") == "ok: attempt 2\n"
  zone_sends(3, 1115, 15, "12:13:00")
  zone_sends(3, 3115, 16, "12:13:05")
  zone_sends(4, 1115, 17, "12:14:00")
  zone_sends(4, 3115, 18, "12:14:05")
  expect ask("retest 1234 4 Reprogrammed") == "ok: attempt 2\n"
  zone_sends(4, 1110, 19, "12:15:00")
  zone_sends(4, 3110, 20, "12:15:05")
}

const five_devices = """
  account,zone,label
  1234,1,"Lobby smoke, east"
  1234,2,Pull station
  1234,3,Attic heat
  1234,4,Kitchen heat
  5678,1,Garage smoke

  """

const all_passed = "5 of 5 passed, 0 unfinished, 0 silent, 1 unlisted"

// Goes on from the walk with codes, on the list of five devices, and leaves Garage smoke in alarm.
fn with_five_devices(scenario: fn()) {
  with_machine(() => {
    begin_walk(five_devices)
    repeat_walk_with_retests()
    start_with(five_devices, both_codes)
    repeat_walk_with_codes()
    start([])
    zone_sends(1, 3110, 50, "12:16:00", account: "5678")
    zone_sends(1, 1110, 2, "12:16:05", account: "5678")
    zone_sends(1, 3110, 1, "12:16:10", account: "5678")
    scenario()
  })
}

fn finish_garage_smoke() {
  zone_sends(1, 3110, 3, "12:16:15", account: "5678")
  expect summary() == all_passed
  zone_sends(1, 1110, 4, "12:17:00", account: "5678")
  zone_sends(1, 1110, 6, "12:17:05", account: "5678")
  zone_sends(1, 3110, 7, "12:17:10", account: "5678")
  zone_sends(1, 3110, 5, "12:17:15", account: "5678")
}

test "a device is unfinished until each alarm has a restore that follows it in all three ways" {
  with_five_devices(() => {
    expect summary() == "4 of 5 passed, 1 unfinished, 0 silent, 1 unlisted"
    expect table_rows()[0]
      .ends_with("|needs restore 1 x 3110 (its reports are numbered out of order)")
    expect ask("record").contains(
      "\n5678,001,Garage smoke,1,unfinished,1,2,2027-01-06T12:16:05Z,2027-01-06T12:16:10Z,,\n"
    )

    finish_garage_smoke()
    expect table_rows()[5] == "passed|5678|001|Garage smoke|3|5|2027-01-06T12:17:15Z|"
  })
}

// The five devices, with a fourth column that has 1115 for the last.
fn with_fourth_column(header: Str) -> Text {
  "{header}\n{five_devices.lines()[1..].join(",\n")},1115\n"
}

test "a walk is judged by its code column, however the headings are written" {
  header =
    each("account,zone,label,Code", "Account,ZONE,Label,CODE", "account,zone,label,code\u{a0}")
  with_five_devices(() => {
    finish_garage_smoke()
    others = copy table_rows()[..5]
    expect start_and_list_ignored(with_fourth_column(header), both_codes) == []
    expect table_rows()[0]
      == "unfinished|5678|001|Garage smoke|3|5|2027-01-06T12:17:15Z|expected 1115, sent 1110"
    expect table_rows()[1..] == others
  })
}

test "codes under any other heading are ignored, and the inspector is told" {
  with_five_devices(() => {
    finish_garage_smoke()
    expect start_and_list_ignored(with_fourth_column("account,zone,label,event code"), both_codes)
      == [`"event code"`]
    expect summary() == all_passed
  })
}

test "it won't start with a heading twice, or with ditto marks" {
  (mistaken, complaint) = each<(Text, Text)>(
    ("account,zone,code,Code\n5678,1,,1115\n", "two columns have the heading code"),
    (five_devices.replace("Pull station", `"`).replace("Attic heat", `"`), "line 3 "),
    (
      "account,zone,label,floor\n1234,1,Lobby smoke,First\n"
        + "1234,2,Pull station,\"\n1234,3,Attic heat,\"\n",
      "line 3 ",
    ),
  )
  with_five_devices(() => {
    expect complaint_about(mistaken, both_codes).contains(complaint)
  })
}

test "it starts with CRLF, a quoted comma and a doubled quote in the list" {
  quoted = five_devices.replace("Pull station", `"Riser, 6"" valve"`).replace("\n", "\r\n")
  with_five_devices(() => {
    finish_garage_smoke()
    expect start_and_list_ignored(quoted, both_codes) == []
    expect row_of(2).label == `Riser, 6" valve` and summary() == all_passed
  })
}

test "a frame with a byte that isn't UTF-8 is answered and logged by where that byte is" {
  duh = frame.wrap(`"DUH"0021L0#1234[]`)
  with_five_devices(() => {
    finish_garage_smoke()
    before = read_results()
    expect send_latin1(
      `"ADM-CID"0021L0#1234[1110 01 001][IEntrée]_12:18:00,01-06-2027`,
      "it has extended data",
    ) == duh
    expect send_latin1(
      `"SIA-DCS"0021L0#1234[Nri1/FA001^Entrée^]_12:18:00,01-06-2027`,
      "it isn't unencrypted ADM-CID",
    ) == duh
    expect send_latin1(`"ADM-CID"0021L0#1234[1110 01 00é]_12:18:00,01-06-2027`, "its payload")
      == duh
    expect send_latin1(`"ADM-CID"0021L0#1234[1110 01 001]_12:18:00,01-06-202é`, "its timestamp")
      .contains(`"NAK"0000R0L0A0[]_`)
    expect send_latin1(`"ADM-CID"0021L0#123é[1110 01 001]_12:18:00,01-06-2027`, "its header") == ""
    expect read_results() == before
  })
}

// Sends a body in Latin-1, expects it to be refused for this reason, and returns the reply.
fn send_latin1(body: Str, reason: Str) -> Text {
  since = checkpoint()
  reply = send("panel", chunk_of(body.char_list().map(char => u8(Int(char)))) + ['\r'])
  expect since.was_logged("refused a frame: {reason}")
  reply
}

test "a device that a corrected clock holds back says so, and passes after a retest" {
  with_five_devices(() => {
    finish_garage_smoke()
    zone_sends(4, 1110, 21, "12:20:39")
    zone_sends(4, 3110, 22, "12:20:03")
    expect row_of(4).whole()
      == "unfinished|1234|004|Kitchen heat|2|2|2027-01-06T12:20:03Z|"
        + "attempt 2; needs restore 1 x 3110 (its reports are stamped out of order)"

    expect ask("retest 1234 4 Clock corrected") == "ok: attempt 3\n"
    zone_sends(4, 1110, 23, "12:20:10")
    zone_sends(4, 3110, 24, "12:20:15")
    expect summary() == all_passed
  })
}
