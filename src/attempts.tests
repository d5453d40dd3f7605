import ./codes { CodePair }
import ./helpers { fire, pull_station, tamper, zone_1_sends }
import ./plan { Plan }
import ./results
import ./shown { row_in }
import ./state { State }

// Zones 1 and 2 of panel 1234 are listed.
fn walk(pair: CodePair = fire) -> Plan { plan.parse("account,zone\n1234,1\n1234,2\n", [pair]) }

fn order(action: Action, zone: Int = 1, reason: Str = "Why") -> Order {
  Order { action, device: DeviceId { account: "1234", zone }, reason }
}

// Zone 1's status, activations, restores and note.
fn brief_row(evidence: State, listed: Plan) -> Text {
  row_in(results.format(evidence, listed), zone: 1).brief()
}

test "a retest leaves behind what was owed, and what was earned" {
  var evidence = State.new()
  zone_1_sends(edit evidence, [(1, 1110), (2, each(1110, 3110))])
  expect evidence.carry_out(order(:retest), walk()) == :began(2)
  expect brief_row(evidence, walk()) == "silent 0 0 attempt 2"

  zone_1_sends(edit evidence, [(3, 3110)])
  expect brief_row(evidence, walk()) == "unfinished 0 1 attempt 2; restored, but never activated"
  zone_1_sends(edit evidence, [(4, 1110), (5, 3110)])
  expect brief_row(evidence, walk()) == "passed 1 2 attempt 2"
}

test "resends from before a retest don't pass the device" {
  var evidence = State.new()
  zone_1_sends(edit evidence, [(1, 1110), (2, 3110)])
  expect evidence.carry_out(order(:retest), walk()) == :began(2)
  zone_1_sends(edit evidence, [(1, 1110), (2, 3110)], each(0s, 5m))
  expect brief_row(evidence, walk()) == "silent 0 0 attempt 2"

  zone_1_sends(edit evidence, [(1, 1110)], 1h)
  expect brief_row(evidence, walk())
    == "unfinished 1 0 attempt 2; needs restore 1 x 3110 (a report may be a resend)"
  zone_1_sends(edit evidence, [(each(2, 3), 3110)], 1h)
  expect brief_row(evidence, walk()) == "unfinished 1 1 attempt 2; needs a new activation"
}

test "two restores that each come too early in one way don't clear an alarm between them" {
  var evidence = State.new(), attempt = ""
  if each(false, true) {
    zone_1_sends(edit evidence, [(49, 1110)])
    expect evidence.carry_out(order(:retest), walk()) == :began(2)
    attempt = "attempt 2; "
  }

  zone_1_sends(edit evidence, [(50, 3110), (2, 1110), (1, 3110)], step: 5s)
  expect brief_row(evidence, walk())
    == "unfinished 1 2 {attempt}needs restore 1 x 3110 (its reports are numbered out of order)"

  zone_1_sends(edit evidence, [(3, 3110)], 15s)
  expect brief_row(evidence, walk()).starts_with("passed 1 3")
}

// Zone 1 should send 1110, and 1115 is given too.
fn walk_with_code() -> Plan {
  plan.parse("account,zone,code\n1234,1,1110\n", [fire, pull_station])
}

test "after a retest, a new wrong code and a resend of the right one don't add up to a pass" {
  var evidence = State.new()
  zone_1_sends(edit evidence, [(1, 1110), (2, 3110)])
  expect evidence.carry_out(order(:retest), walk_with_code()) == :began(2)
  zone_1_sends(edit evidence, [(3, 1115), (4, 3115)])
  expect brief_row(evidence, walk_with_code())
    == "unfinished 1 1 attempt 2; expected 1110, sent 1115"

  zone_1_sends(edit evidence, [(1, 1110), (2, 3110)], 1h)
  expect brief_row(evidence, walk_with_code()) == "unfinished 2 2 attempt 2; needs a new activation"
  zone_1_sends(edit evidence, [(5, 1110), (6, 3110)], 1h)
  expect brief_row(evidence, walk_with_code()) == "passed 3 3 attempt 2"
}

test "a wrong code that may be a resend is named, before the rest of the note" {
  var evidence = State.new()
  zone_1_sends(edit evidence, [(1, 1115), (2, 3115)])
  expect evidence.carry_out(order(:retest), walk_with_code()) == :began(2)
  zone_1_sends(edit evidence, [(1, 1115), (2, 3115)], 1h)
  expect brief_row(evidence, walk_with_code())
    == "unfinished 1 1 attempt 2; expected 1110, sent 1115; needs a new activation"
}

test "a retest gets the first refusal that applies, up to attempt 99" {
  var evidence = State.new()
  for attempt in 1..99 {
    zone_1_sends(edit evidence, [(attempt, 1110)])
    expect evidence.carry_out(order(:retest), walk(), limit: 99) == :began(attempt + 1)
  }

  zone_1_sends(edit evidence, [(99, 1602)])
  expect evidence.carry_out(order(:retest, zone: 3), walk(), limit: 99) == :refused(:not_listed)
  expect evidence.carry_out(order(:retest), walk(), limit: 99) == :refused(:full)
  expect evidence.carry_out(order(:retest), walk()) == :refused(:nothing_to_retest)
  zone_1_sends(edit evidence, [(100, 1110), (101, 3110)])
  expect evidence.carry_out(order(:retest), walk()) == :refused(:too_many_attempts)
  expect brief_row(evidence, walk()) == "passed 1 1 attempt 99"
}

test "a device that's dropped from the list has all its reports in one attempt" {
  var evidence = State.new()
  zone_1_sends(edit evidence, [(1, 1110)])
  expect evidence.carry_out(order(:retest), walk()) == :began(2)
  without = plan.parse("account,zone\n1234,2\n", [fire])
  expect brief_row(evidence, without) == "unlisted 1 0 needs restore 1 x 3110"
}

test "a skip lasts only while its attempt has none of the given codes" {
  var evidence = State.new()
  expect evidence.carry_out(order(:skip, reason: "Locked"), walk()) == :skipped
  zone_1_sends(edit evidence, [(1, 1602)])
  expect brief_row(evidence, walk()) == "skipped 0 0 Locked"
  expect evidence.carry_out(order(:retest), walk()) == :refused(:nothing_to_retest)

  zone_1_sends(edit evidence, [(2, 3110)])
  expect brief_row(evidence, walk()) == "unfinished 0 1 restored, but never activated"
  expect brief_row(evidence, walk(tamper)) == "skipped 0 0 Locked"

  expect evidence.carry_out(order(:retest), walk()) == :began(2)
  expect brief_row(evidence, walk()) == "silent 0 0 attempt 2"
  expect evidence.carry_out(order(:skip, reason: "Too high"), walk()) == :skipped
  expect brief_row(evidence, walk()) == "skipped 0 0 attempt 2; Too high"
}

test "a skip gets the first refusal that applies" {
  var evidence = State.new()
  zone_1_sends(edit evidence, [(1, 1110), (2, each(1110, 3110))])
  expect evidence.carry_out(order(:skip, zone: 3), walk(), limit: 2) == :refused(:not_listed)
  expect evidence.carry_out(order(:skip), walk(), limit: 2) == :refused(:full)
  expect evidence.carry_out(order(:skip), walk(), limit: 3) == :refused(:not_silent)
}

type LateStep = trip | restore | resend(which: u8) | pause | retest

test "however late its resends are, a device passes only if it's tripped and restored anew" (
  steps: List<LateStep>,
) {
  var evidence = State.new(), sent = List<(Int, Int)>(), now = 0s, trips = 0, open = 0
  for at, step in steps.first_items(10_000) {  // Each needs a sequence number of its own.
    match step {
      :trip | :restore => {
        if step is :trip { trips += 1 }
        open = if step is :trip { open + 1 } else { max(open - 1, 0) }
        sent.push((at, if step is :trip { 1110 } else { 3110 }))
        zone_1_sends(edit evidence, sent.last_items(1), now)
      }
      :resend(which) => if sent.size > 0 {
        zone_1_sends(edit evidence, [sent[Int(which) % sent.size]], now)
      }
      :pause => now += 10m
      :retest => if evidence.carry_out(order(:retest), walk()) is :began(_) {
        trips = 0
        open = 0
      }
    }

    expect (trips > 0 and open == 0) or not brief_row(evidence, walk()).starts_with("passed")
  }

  zone_1_sends(edit evidence, sent, now + 10m)
  expect (trips > 0 and open == 0) or not brief_row(evidence, walk()).starts_with("passed")
}
