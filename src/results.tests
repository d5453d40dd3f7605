import ./codes { CodePair }
import ./helpers { fire, hear, pull_station, tamper, zone_1_sends }
import ./shown { row_in, rows_in, ShownRow }

const pairs: Codes = [fire, tamper]
const leading_zero = CodePair { activation: 115, restore: 3115 }

test "the table shows each kind of device, with the passes last" {
  list = "account,zone,label\n1234,1,Lobby\n1234,2,Stair\n1234,3,Attic\n1234,4,Shop\n1234,5,Loft\n"
  events = [
    ("1234", "1110 01 001"),
    ("1234", "3110 01 001"),
    ("1234", "1110 01 002"),
    ("1234", "1110 01 002"),
    ("1234", "1137 01 002"),
    ("5678", "3110 01 002"),
    ("1234", "3110 01 003"),
    ("1234", "1130 01 004"),
    ("1234", "1110 01 009"),
    ("1234", "3110 01 009"),
    ("1234", "1602 00 000"),
  ]
  var evidence = State.new()
  for at, (account, event) in events { _ = hear(edit evidence, at, event, 1s * at, account) }

  expect format(evidence, plan.parse(list, pairs)) == """
    1 of 5 passed, 2 unfinished, 2 silent, 2 unlisted

    STATUS      ACCOUNT  ZONE  LABEL  ACTIVATIONS  RESTORES  LAST HEARD            NOTE
    unfinished  1234     002   Stair  3            0         1970-01-01T00:00:04Z  needs restore 2 x 3110, 1 x 3137
    unfinished  1234     003   Attic  0            1         1970-01-01T00:00:06Z  restored, but never activated
    silent      1234     004   Shop   0            0         1970-01-01T00:00:07Z  sent only other codes, last 1130
    silent      1234     005   Loft   0            0         -
    unlisted    1234     009          1            1         1970-01-01T00:00:09Z
    unlisted    5678     002          0            1         1970-01-01T00:00:05Z  restored, but never activated
    passed      1234     001   Lobby  1            1         1970-01-01T00:00:01Z

    """
}

// Zone 1's row, after it sends these sequence numbers and codes. `code` is its cell in the list.
fn row_after(sent: [(Int, Int)], step: Duration = 10m, code: Str = "") -> ShownRow {
  var evidence = State.new()
  zone_1_sends(edit evidence, sent, 1h, step)
  walk = plan.parse("account,zone,code\n1234,1,{code}\n", pairs + [leading_zero])
  row_in(format(evidence, walk), zone: 1)
}

test "a late resend leaves a device unfinished, and its row says why" {
  row = row_after([(1, 1110), (2, 3110), (3, 1110), (2, 3110)])
  expect row.status == "unfinished"
  expect row.note == "needs restore 1 x 3110 (a report may be a resend)"
}

test "a panel that starts its numbers again, or never changes them, can pass a device again" {
  expect row_after([(1, 1110), (2, 3110), (1, 1110)]).status == "unfinished"
  expect row_after([(1, 1110), (2, 3110), (1, 1110), (2, 3110)]).status == "passed"
  expect row_after([(0, 3110), (0, 1110), (0, 3110)]).status == "passed"
}

test "a restore that's numbered up to 100 before its alarm doesn't clear it, and the row says why" {
  (alarm, restore) = each((2, 1), (101, 1), (1, 9999))
  row = row_after([(alarm, 1110), (restore, 3110)])
  expect row.status == "unfinished"
  expect row.note == "needs restore 1 x 3110 (its reports are numbered out of order)"
}

test "a restore clears its alarm if the numbers have come round, or the panel has restarted" {
  expect row_after([(9999, 1110), (1, 3110)]).status == "passed"
  expect row_after([(102, 1110), (1, 3110)]).status == "passed"
  expect row_after([(1, 1602), (2, 1110), (1, 3110)]).status == "passed"
}

test "a restore that's overtaken only by other events, or by the next trip, counts" {
  expect row_after([(1, 1110), (3, 1602), (2, 3110)]).status == "passed"
  expect row_after([(1, 1110), (3, 1110), (2, 3110), (4, 3110)]).status == "passed"
}

test "a late resend doesn't clear an alarm from a panel that has repeated its whole walk" {
  walk: List<(Int, Int)> = [(1, 1110), (2, 3110), (3, 1110), (4, 3110)]
  expect row_after(walk + [(1, 1110), (2, 3110), (3, 1110), (2, 3110)]).status == "unfinished"
}

test "a device that has activated only with wrong codes is told which it sent last" {
  expect row_after([(1, 1137), (2, 3137), (3, 1602)], code: "1110").brief()
    == "unfinished 1 1 expected 1110, sent 1137"
  expect row_after([(1, 1137), (2, 3137), (3, 115), (4, 3115), (5, 3110)], code: "1110").brief()
    == "unfinished 2 3 expected 1110, sent 0115"
  expect row_after([(1, 115), (2, 1137)], step: -1s, code: "1110").brief()
    == "unfinished 2 0 expected 1110, sent 1137; needs restore 1 x 3137, 1 x 3115"
      + " (its reports are stamped out of order)"
}

test "a device isn't told of a wrong code if it hasn't activated, or has sent its own" {
  expect row_after([], code: "1110").brief() == "silent 0 0"
  expect row_after([(1, 1602)], code: "1110").brief()
    == "silent 0 0 sent only other codes, last 1602"
  expect row_after([(1, 3137)], code: "1110").brief()
    == "unfinished 0 1 restored, but never activated"
  expect row_after([(1, 1137), (2, 3137), (3, 1110)], code: "1110").brief()
    == "unfinished 2 1 needs restore 1 x 3110"
  expect row_after([(1, 1137), (2, 1110), (3, 3110)], code: "1110").brief()
    == "unfinished 2 1 needs restore 1 x 3137"
  expect row_after([(1, 1110), (2, 3110), (3, 1137), (4, 3137)], code: "1110").brief()
    == "passed 2 2"
}

type Bit = Int where 0 <= it <= 1
type Step = trip(panel: Bit, zone: Bit) | restore(panel: Bit, zone: Bit) | resend(which: u8)
data Tally { trips: Int = 0, open: Int = 0 }

// One account begins with the other, and only zone 0 of each is listed.
const accounts: List<Text> = ["123", "1234"]

test "any walk, with resends, agrees with a tally of what the inspector did" (steps: List<Step>) {
  var evidence = State.new(), tallies = Map<(Bit, Bit), Tally>(), sent = List<(Bit, Int, Text)>()
  for at, step in steps.first_items(300) {  // At one a second, these fit in the resend window.
    match step {
      :trip(panel, zone) => {
        edit tally = tallies.get_or_insert((panel, zone), Tally {})
        tally.trips += 1
        tally.open += 1
        sent.push((panel, at, "1110 01 00{zone}"))
      }
      :restore(panel, zone) => {
        edit tally = tallies.get_or_insert((panel, zone), Tally {})
        if tally.open > 0 { tally.open -= 1 }
        sent.push((panel, at, "3110 01 00{zone}"))
      }
      :resend(which) => {
        if sent.is_empty() { continue }
        sent.push(sent[Int(which) % sent.size])
      }
    }

    (sender, sequence, event) = sent[sent.size - 1]
    _ = hear(edit evidence, sequence, event, 1s * at, account: accounts[sender])
  }

  var expected = List<Text>()
  for panel in 0..2 {
    word = match tallies.get((panel, 0)) {
      none => "silent"
      some(tally) => if tally.trips > 0 and tally.open == 0 { "passed" } else { "unfinished" }
    }

    expected.push("{word} {accounts[panel]} 000")
    if tallies.has((panel, 1)) { expected.push("unlisted {accounts[panel]} 001") }
  }

  results = format(evidence, plan.parse("account,zone\n123,0\n1234,0\n", pairs))
  rows = rows_in(results).map(row => "{row.status} {row.account} {row.zone}")
  expect rows.sorted() == expected.sorted()
}

type LateStep = trip | restore | resend(which: u8) | pause

test "however late its resends are, a device that's in alarm isn't passed" (steps: List<LateStep>) {
  walk = plan.parse("account,zone\n1234,1\n", pairs)
  var evidence = State.new(), sent = List<(Int, Text)>(), now = 0s, open = 0
  for at, step in steps.first_items(10_000) {  // Each needs a sequence number of its own.
    now += 1s
    match step {
      :trip => {
        open += 1
        sent.push((at, "1110 01 001"))
      }
      :restore => {
        if open > 0 { open -= 1 }
        sent.push((at, "3110 01 001"))
      }
      :resend(which) => {
        if sent.is_empty() { continue }
        sent.push(sent[Int(which) % sent.size])
      }
      :pause => {
        now += 10m
        continue
      }
    }

    (sequence, event) = sent[sent.size - 1]
    _ = hear(edit evidence, sequence, event, now)
    if open > 0 {
      expect format(evidence, walk).starts_with("0 of 1 passed, 1 unfinished")
    }
  }
}

// A report is made, and its first copy may be lost. Any report may be sent again later.
type LossyStep = make(is_trip: Bool, is_lost: Bool) | resend(which: u8, is_renewed: Bool) | pause
data Made { is_trip: Bool, time: Duration, has_arrived: Bool = false }

// Whether the reports that have arrived show a pass, taken in the order that they were made.
fn has_earned_pass(made: [Made]) -> Bool {
  var tally = Tally {}
  for arrived in made.filter(one => one.has_arrived) {
    if arrived.is_trip { tally.trips += 1 }
    tally.open = if arrived.is_trip { tally.open + 1 } else { max(tally.open - 1, 0) }
  }

  tally.trips > 0 and tally.open == 0
}

test "whatever is lost and resent, a pass needs each restore to be made after its alarm" (
  steps: List<LossyStep>,
) {
  walk = plan.parse("account,zone\n1234,1\n", pairs)
  var evidence = State.new(), made = List<Made>(), now = 0s

  // The panel's numbers may come round, and it may have used them before it restarted.
  (first, used_before) = each((1, 0), (9997, 0), (1, 50))
  for number in 1..=used_before { _ = hear(edit evidence, number, "1602 00 000", now) }

  _ = hear(edit evidence, first, "1305 00 000", now)

  for step in steps.first_items(99) {  // NOTES.md limits how far a report can be overtaken.
    (at, time) = match step {
      :make(is_trip, is_lost) => {
        made.push(Made { is_trip, time: now })
        if is_lost { continue }
        (made.size - 1, now)
      }
      :resend(which, is_renewed) => {
        if made.is_empty() { continue }
        chosen = Int(which) % made.size
        (chosen, if is_renewed { now } else { made[chosen].time })
      }
      :pause => {
        now += 4m
        continue
      }
    }

    event = if made[at].is_trip { "1110 01 001" } else { "3110 01 001" }
    _ = hear(edit evidence, (first + at) % 9999 + 1, event, time)
    made[at].has_arrived = true
    expect has_earned_pass(made) or format(evidence, walk).starts_with("0 of 1 passed")
  }
}

test "a wrong code doesn't pass a device, however the column's heading is written" {
  heading = each("Code", "code\u{a0}")
  walk =
    plan.parse("account,zone,label,{heading}\n1234,1,Lobby smoke,1110\n", pairs + [pull_station])
  var evidence = State.new()
  zone_1_sends(edit evidence, [(0, 1115), (1, 3115)])

  row = row_in(format(evidence, walk), zone: 1)
  expect row.status == "unfinished" and row.note == "expected 1110, sent 1115"
}

test "a restore that's stamped before its alarm doesn't clear it, and the row says why" {
  expect row_after([(1, 1110), (2, 3110)], step: -36s, code: "1110").brief()
    == "unfinished 1 1 needs restore 1 x 3110 (its reports are stamped out of order)"
}
