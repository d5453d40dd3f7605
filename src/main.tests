// These tests run the real main on a simulated network, disk and clock.
import tasks
import server/scenarios {
  checkpoint, close, connect_to, kill, power_loss, run_command, send_sigterm, set_disk_fault, start,
  stored_rows, wait, write_bytes, write_file,
}
import ./frame
import ./scenes {
  ack, arguments, ask, control_port, read_results, restart_after, send, start_and_list_ignored,
  start_with, summary, two_devices, with_machine, with_receiver,
}
import ./timestamp

with scenarios

// The frame in which panel 1234 reports an event, such as "1110 01 001".
fn report(sequence: Int, event: Str, clock_error: Duration = 0s) -> Text {
  sent_at = timestamp.format(Clock.now() + clock_error)
  frame.wrap("\"ADM-CID\"{sequence.zero_pad(4)}L0#1234[#1234|{event}]{sent_at}")
}

fn saved_count() -> Int { stored_rows("entries").size }

test "a walk test can be followed as it goes, and its results are printed at the end" {
  with_receiver(() => {
    since = checkpoint()
    expect summary() == "0 of 2 passed, 0 unfinished, 2 silent, 0 unlisted"
    expect send("panel", report(1, "1110 01 001")) == ack(1)
    expect summary() == "0 of 2 passed, 1 unfinished, 1 silent, 0 unlisted"
    expect send("panel", report(2, "3110 01 001")) == ack(2)
    expect send("panel", report(2, "3110 01 001")) == ack(2)
    expect send("panel", report(3, "1110 01 009")) == ack(3)
    expect summary() == "1 of 2 passed, 0 unfinished, 1 silent, 1 unlisted"

    last_results = read_results()
    send_sigterm()
    expect since.exit_codes() == [0]
    expect since.output().contains(
      "account 1234 zone 001 code 3110: counted\naccount 1234 zone 001 code 3110: repeat\n"
    )
    expect since.output().ends_with(last_results)
  })
}

test "neither a repeated restore nor a refused one finishes a device, even after a restart" {
  with_receiver(() => {
    expect send("panel", report(1, "1110 01 001") + report(2, "1110 01 001")) == ack(1) + ack(2)
    expect send("panel", report(3, "3110 01 001")) == ack(3)
    restart_after(power_loss)

    expect send("again", report(3, "3110 01 001")) == ack(3)
    expect send("again", report(4, "3110 01 002").replace("002]", "001]")) == ""
    expect send("again", report(4, "3110 01 001", clock_error: 1m)).contains("NAK")
    expect summary() == "0 of 2 passed, 1 unfinished, 1 silent, 0 unlisted"

    expect send("again", report(4, "3110 01 001")) == ack(4)
    expect summary() == "1 of 2 passed, 0 unfinished, 1 silent, 0 unlisted"
  })
}

test "reports are saved and acknowledged, however the stream is split" {
  with_receiver(() => {
    first = report(1, "1110 01 001")
    expect send("panel", first[..20]) == ""
    expect send("panel", first[20..] + report(2, "3110 01 001")) == ack(1) + ack(2)
    expect saved_count() == 2
  })
}

test "a damaged frame gets no reply, and doesn't spoil the next" {
  with_receiver(() => {
    good = report(1, "1110 01 001")
    expect send("panel", good.replace("001]", "002]")) == ""
    expect send("panel", good.replace("001]", "01]")) == ""
    expect saved_count() == 0
    expect send("panel", good[..20] + good) == ack(1)
  })
}

test "link tests and unsupported messages are answered, and aren't evidence" {
  with_receiver(() => {
    expect send("panel", frame.wrap(`"NULL"0001L0#1234[#1234|1110 01 001]`)) == ack(1)
    expect send("panel", frame.wrap(`"SIA-DCS"0002L0#1234[#1234|1110 01 001]`))
      == frame.wrap(`"DUH"0002L0#1234[]`)
    expect saved_count() == 0
  })
}

test "the inspector's tolerance and --allow-untimed decide what counts" {
  (flags, counts_untimed, counts_late) =
    each(("", false, false), ("--allow-untimed", true, false), ("--tolerance 2m", false, true))
  with_receiver(flags, () => {
    untimed = frame.wrap(`"ADM-CID"0001L0#1234[#1234|1110 01 001]`)
    expect (send("panel", untimed) == ack(1)) == counts_untimed
    expect (send("panel", report(2, "1110 01 002", clock_error: -110s)) == ack(2)) == counts_late
    expect send("panel", report(3, "1110 01 002", clock_error: -125s)).contains("NAK")
    expect saved_count() == [counts_untimed, counts_late].count(counts => counts)
  })
}

test "a report that can't be saved isn't acknowledged" {
  with_receiver(() => {
    set_disk_fault(:full)
    expect send("panel", report(1, "1110 01 001")) == ""
    set_disk_fault(:ok)
    expect send("panel", report(1, "1110 01 001")) == ack(1)
    expect saved_count() == 1
  })
}

test "a panel with a wrong clock is told the time, and counts once it has corrected it" {
  with_receiver(() => {
    reply = send("panel", report(1, "1110 01 001", clock_error: each(-45s, 45s)))
    expect reply.contains(`"NAK"0000R0L0A0[]_`)
    expect saved_count() == 0
    expect send("panel", report(1, "1110 01 001", clock_error: -35s)) == ack(1)
    expect saved_count() == 1
  })
}

test "a repeat is acknowledged again and counted once, even after a power failure" {
  with_receiver(() => {
    alarm = report(1, "1110 01 001")
    expect send("panel", alarm + alarm) == ack(1) + ack(1)

    restart_after(power_loss)
    expect send("again", alarm) == ack(1)
    expect send("again", report(1, "1110 01 001")) == ack(1)
    expect saved_count() == 1
  })
}

test "copies that arrive at once on several connections are counted once" {
  with_receiver(() => {
    alarm = report(1, "1110 01 001")
    replies = simulate(only: [], () => tasks.map_index(3, i => send("path-{i}", alarm)))
    expect replies == [ack(1), ack(1), ack(1)]
    expect saved_count() == 1
  })
}

// This runs many times, with a crash, a power loss or a bad disk at each write and sync in turn.
test "whatever fails, an acknowledged report is kept, and its resend is counted once" {
  with_receiver(() => {
    reply = simulate(() => send("panel", report(1, "1110 01 001")))
    close("panel")
    restart_after(power_loss)
    if reply != "" { expect reply == ack(1) and saved_count() == 1 }

    expect send("panel", report(1, "1110 01 001")) == ack(1)
    expect saved_count() == 1
  })
}

test "it won't start with a bad list, codes or tolerance" {
  (mistake, complaint) = each(
    (arguments.replace("list.csv", "missing.csv"), "can't use the list of devices"),
    (arguments.replace("list.csv", "empty.csv"), "it has no devices"),
    (arguments.replace(" --codes 1110:3110", ""), "at least once"),
    ("{arguments} --codes 1111:3110", "can't use a code twice"),
    ("{arguments} --codes FA:FR", "such as 1110:3110"),
    ("{arguments} --tolerance 0s", "at least 1s"),
  )
  with_machine(() => {
    write_file("list.csv", two_devices)
    write_file("empty.csv", "account,zone\n")
    outcome = run_command(mistake)
    expect outcome.exit_code == 2 and outcome.stderr.contains(complaint)
  })
}

test "a restore that's resent long after the next alarm doesn't pass the device" {
  with_receiver(() => {
    expect send("panel", report(1, "1110 01 001")) == ack(1)
    expect send("panel", report(2, "3110 01 001")) == ack(2)
    expect send("panel", report(3, "1110 01 001")) == ack(3)
    wait(each(1m, 6m, 3h))
    restart_after(power_loss)

    expect send("again", report(2, "3110 01 001")) == ack(2)
    expect summary() == "0 of 2 passed, 1 unfinished, 1 silent, 0 unlisted"

    expect send("again", report(4, "3110 01 001")) == ack(4)
    expect summary() == "1 of 2 passed, 0 unfinished, 1 silent, 0 unlisted"
  })
}

test "a restore that was overtaken by the next alarm doesn't pass the device" {
  with_receiver(() => {
    // The restore's first copy is damaged, and its resend has a new timestamp or the alarm's own.
    restore = report(1, "3110 01 001")
    alarm = report(2, "1110 01 001")
    expect send("panel", restore.replace("001]", "002]") + alarm) == ack(2)
    expect send("panel", each(restore, report(1, "3110 01 001"))) == ack(1)
    expect summary() == "0 of 2 passed, 1 unfinished, 1 silent, 0 unlisted"

    expect send("panel", report(3, "3110 01 001")) == ack(3)
    expect summary() == "1 of 2 passed, 0 unfinished, 1 silent, 0 unlisted"
  })
}

test "a resend whose timestamp has gone stale is acknowledged again, and counted once" {
  with_receiver(() => {
    alarm = report(1, "1110 01 001")
    expect send("panel", alarm) == ack(1)
    wait(1m)
    expect send("panel", alarm) == ack(1)
    expect saved_count() == 1
  })
}

type Which = Int where 0 <= it <= 3
type Step = report(number: Which, is_trip: Bool, clock: Which) | resend(which: u8) | pause | restart

test "a panel's last acknowledged copy of a report is acknowledged whenever it's resent" (
  steps: List<Step>,
) {
  with_receiver(() => {
    var acknowledged = Map<(Int, Bool), Text>()
    for at, step in steps.first_items(12) {
      saved_before = saved_count()
      match step {
        :report(number, is_trip, clock) => {
          // A frame from a wrong clock is refused, however like an earlier report it is.
          clock_error = [0s, 0s, -24h, 24h][clock]
          sent = report(number, if is_trip { "1110 01 001" } else { "3110 01 001" }, clock_error)
          reply = send("panel-{at}", sent)
          if clock_error == 0s {
            expect reply == ack(number)
            acknowledged[(number, is_trip)] = sent
          } else {
            expect reply.contains("NAK") and saved_count() == saved_before
          }
        }
        :resend(which) => {
          if acknowledged.is_empty() { continue }
          chosen = acknowledged.entry_list()[Int(which) % acknowledged.size]
          expect send("panel-{at}", chosen.value) == ack(chosen.key.0)
          expect saved_count() == saved_before
        }
        :pause => wait(3m)
        :restart => restart_after(power_loss)
      }
    }
  })
}

test "a connection to the control port gives one command, which has to be a whole line" {
  with_receiver(control_port, () => {
    connect_to("dropped", 9002)
    expect send("dropped", "skip 1234 2 Cut sh") == ""
    close("dropped")

    connect_to("split", 9002)
    expect send("split", "skip 1234 1 Lo") == ""
    reply = write_bytes("split", "cked\r\nskip 1234 2 Second\n", 2s)
    expect reply.bytes().utf8_lossy() == "ok: skipped\n" and reply.is_closed()
    expect summary() == "0 of 2 passed, 0 unfinished, 1 silent, 0 unlisted, 1 skipped"
  })
}

test "a command that can't be saved changes nothing, and any other refusal comes first" {
  with_receiver(control_port, () => {
    expect send("panel", report(1, "1110 01 001")) == ack(1)
    before = read_results()
    set_disk_fault(:full)
    expect ask("retest 1234 1 Mended") == "error: not saved\n"
    expect ask("skip 1234 2 Locked") == "error: not saved\n"
    expect ask("skip 1234 3 Locked") == "error: not listed\n"
    expect ask("skip 1234 1 Locked") == "error: not silent\n"
    expect ask("retest 1234 2 Mended") == "error: nothing to retest\n"
    expect read_results() == before

    set_disk_fault(:ok)
    restart_after(kill)
    expect read_results() == before
    expect ask("retest 1234 1 Mended") == "ok: attempt 2\n"
  })
}

test "a command that may or may not have been saved gets no answer" {
  with_receiver(control_port, () => {
    set_disk_fault(:error)
    connect_to("control", 9002)
    reply = write_bytes("control", "skip 1234 2 Locked\n", 2s)
    expect reply.bytes().is_empty() and reply.is_closed()
  })
}

// This runs many times, with a crash, a power loss or a bad disk at each write and sync in turn.
test "whatever fails, a command that got ok is kept, and one that got an error isn't" {
  set_time_limit(120s)
  with_receiver(control_port, () => {
    (line, ok, note) = each(
      ("retest 1234 1 Mended", "ok: attempt 2\n", "attempt 2"),
      ("skip 1234 2 Locked", "ok: skipped\n", "Locked"),
    )
    expect send("panel", report(1, "1110 01 001")) == ack(1)
    answer = simulate(() => ask(line))
    if each(true, false) { power_loss() } else { kill() }
    start_with(two_devices)  // It needn't have a control port now.

    expect saved_count() == 1
    if answer != "" {
      expect answer == if read_results().contains(note) { ok } else { "error: not saved\n" }
    }
  })
}

test "commands and a report that arrive at once take effect one at a time" {
  with_receiver(control_port, () => {
    expect send("panel", report(1, "1110 01 001")) == ack(1)
    restore = report(2, "3110 01 001")
    replies = simulate(only: [], () => tasks.map_index(4, i => {
      if i == 0 { send("path", restore) } else { ask("retest 1234 1 Mended", "control-{i}") }
    }))

    // A second retest is accepted only if the restore came between the two.
    expect replies[0] == ack(2) and saved_count() == 2
    answers = replies[1..].filter(answer => answer != "error: nothing to retest\n").sorted()
    expect answers
      == if read_results().contains("attempt 3") {
        ["ok: attempt 2\n", "ok: attempt 3\n"]
      } else {
        ["ok: attempt 2\n"]
      }

    expect summary().starts_with("0 of 2 passed")
  })
}

test "the record is sent on the control port" {
  with_receiver(control_port, () => {
    expect ask("skip 1234 2 Locked") == "ok: skipped\n"
    expect ask("record").ends_with("\n1234,002,Stair pull station,1,skipped,0,0,,,,Locked\n")
  })
}

test "every other column that has a heading is named at the start" {
  (others, named) = each<(Text, List<Text>)>(
    ("Label, CODE\u{a0}", []),
    (",, , ,\u{a0}", []),
    ("event code,,codes", [`"event code"`, "codes"]),
    ("Notes,notes,notes", ["Notes", "notes", "notes"]),
  )
  wide = "account,{others},zone\n1234,{",".repeat(others.count(","))},1\n"
  with_machine(() => {
    expect start_and_list_ignored(wide) == named
    expect summary() == "0 of 1 passed, 0 unfinished, 1 silent, 0 unlisted"
  })
}
