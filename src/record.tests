import ./attempts { Order }
import ./helpers { fire, hear, tamper }
import ./shown { row_in }
import ./ids { DeviceId }
import ./results

fn rows(evidence: State, walk: Plan) -> Text { format(evidence, walk).lines()[1..].join("\n") }

// Each row's cells under these headings, with a space between them.
fn columns(evidence: State, walk: Plan, wanted: [Text]) -> List<Text> {
  text = format(evidence, walk)
  var reader = csv.named_reader(text, ','), found = List<Text>()
  while reader.next() {
    found.push(wanted.map(name => reader.get(name) else panic("that's a heading")).join(" "))
  }

  found
}

test "listed devices come in the list's order, and then unlisted ones in the table's" {
  var evidence = State.new()
  _ = hear(edit evidence, 1, "1110 01 001", 1s, account: "5678")
  _ = hear(edit evidence, 1, "3110 01 005", 2s)
  _ = hear(edit evidence, 2, "1602 00 000", 3s)
  walk = plan.parse("account,zone,label\n1234,9,\"6\"\" valve, west\"\n1234,2,-1 floor\n", [fire])
  expect rows(evidence, walk) == """
    1234,009,"6"" valve, west",1,silent,0,0,,,,
    1234,002,-1 floor,1,silent,0,0,,,,
    1234,005,,1,unlisted,0,1,,1970-01-01T00:00:02Z,,
    5678,001,,1,unlisted,1,0,1970-01-01T00:00:01Z,,,
    """
}

test "first and last go by arrival, and not by timestamp" {
  var evidence = State.new()
  for at, code in [1602, 1110, 1110, 3110, 3110, 1602] {
    _ = hear(edit evidence, at, "{code} 01 001", 9s - 1s * at)
  }

  expect rows(evidence, plan.parse("account,zone\n1234,1\n", [fire]))
    == "1234,001,,1,unfinished,2,2,1970-01-01T00:00:08Z,1970-01-01T00:00:05Z,,"
}

test "every attempt is judged by the list and the codes that are given now" {
  list = "account,zone\n1234,1\n"
  walk = plan.parse(list, [fire])
  device = DeviceId { account: "1234", zone: 1 }
  var evidence = State.new()
  expect evidence.carry_out(Order { action: :skip, device, reason: "Locked" }, walk) == :skipped
  _ = hear(edit evidence, 1, "1110 01 001", 1s)
  expect evidence.carry_out(Order { action: :retest, device, reason: "Stuck" }, walk) == :began(2)
  _ = hear(edit evidence, 2, "1137 01 001", 2s)
  _ = hear(edit evidence, 3, "3137 01 001", 3s)
  expect evidence.carry_out(Order { action: :skip, device, reason: "Late" }, walk) == :skipped

  expect rows(evidence, walk) == """
    1234,001,,1,unfinished,1,0,1970-01-01T00:00:01Z,,,
    1234,001,,2,skipped,0,0,,,Stuck,Late
    """
  expect rows(evidence, plan.parse(list, [tamper])) == """
    1234,001,,1,skipped,0,0,,,,Locked
    1234,001,,2,passed,1,1,1970-01-01T00:00:02Z,1970-01-01T00:00:03Z,Stuck,
    """
  expect rows(evidence, plan.parse("account,zone\n1234,2\n", [fire, tamper])) == """
    1234,002,,1,silent,0,0,,,,
    1234,001,,1,unlisted,2,1,1970-01-01T00:00:01Z,1970-01-01T00:00:03Z,,
    """
}

test "every attempt is judged by the device's code in the list that's given now" {
  list = "account,zone,code\n1234,1,1110\n"
  walk = plan.parse(list, [fire, tamper])
  device = DeviceId { account: "1234", zone: 1 }
  var evidence = State.new()
  _ = hear(edit evidence, 1, "1137 01 001", 1s)
  _ = hear(edit evidence, 2, "3137 01 001", 2s)
  expect evidence.carry_out(Order { action: :skip, device, reason: "Wrong" }, walk)
    == :refused(:not_silent)
  expect evidence.carry_out(Order { action: :retest, device, reason: "Mended" }, walk) == :began(2)
  _ = hear(edit evidence, 3, "1110 01 001", 3s)
  _ = hear(edit evidence, 4, "3110 01 001", 4s)

  (code, first, second) = each(
    ("1110", "unfinished", "passed"),
    ("1137", "passed", "unfinished"),
    ("", "passed", "passed"),
  )
  now = plan.parse(list.replace("1110", code), [fire, tamper])
  expect rows(evidence, now) == """
    1234,001,,1,{first},1,1,1970-01-01T00:00:01Z,1970-01-01T00:00:02Z,,
    1234,001,,2,{second},1,1,1970-01-01T00:00:03Z,1970-01-01T00:00:04Z,Mended,
    """
  expect row_in(results.format(evidence, now), zone: 1).status == second
}

type Bit = Int where 0 <= it <= 1
type Step = send(zone: Bit, is_trip: Bool) | resend(which: u8) | retest(zone: Bit) | skip(zone: Bit)

// What the inspector would write down about one attempt.
data Tally { trips: Int = 0, restores: Int = 0, open: Int = 0, began: Text = "", skip: Text = "" }

fn Tally.is_silent(self) -> Bool { @trips + @restores == 0 }

fn Tally.status(self) -> Str {
  if @is_silent() {
    return if @skip == "" { "silent" } else { "skipped" }
  }

  if @trips > 0 and @open == 0 { "passed" } else { "unfinished" }
}

test "any walk, with commands and resends, agrees with a tally of each attempt" (
  steps: List<Step>,
) {
  walk = plan.parse("account,zone\n1234,0\n1234,1\n", [fire])
  var evidence = State.new(), sent = List<(Int, Text)>()
  var tallies: List<List<Tally>> = [[Tally {}], [Tally {}]]
  for at, step in steps.first_items(190) {  // These reach neither attempt 99 nor five minutes.
    match step {
      :send(zone, is_trip) => {
        edit tally = tallies[zone][tallies[zone].size - 1]
        if is_trip { tally.trips += 1 } else { tally.restores += 1 }
        tally.open = if is_trip { tally.open + 1 } else { max(tally.open - 1, 0) }
        tally.skip = ""
        event = if is_trip { "1110 01 00{zone}" } else { "3110 01 00{zone}" }
        expect hear(edit evidence, at, event, 1s * at) == :counted
        sent.push((at, event))
      }
      :resend(which) => {
        if sent.is_empty() { continue }
        (sequence, event) = sent[Int(which) % sent.size]
        expect hear(edit evidence, sequence, event, 1s * at) == :repeat
      }
      :retest(zone) | :skip(zone) => {
        edit made = tallies[zone]
        is_silent = made[made.size - 1].is_silent()
        if step is :skip(_) and is_silent { made[made.size - 1].skip = "{at}" }
        if step is :retest(_) and not is_silent { made.push(Tally { began: "{at}" }) }
        order = Order {
          action: if step is :skip(_) { :skip } else { :retest },
          device: DeviceId { account: "1234", zone },
          reason: "{at}",
        }

        _ = evidence.carry_out(order, walk)
      }
    }
  }

  var expected = List<Text>()
  for zone, made in tallies {
    for at, tally in made {
      counts = "{tally.trips} {tally.restores}"
      expected.push("00{zone} {at + 1} {tally.status()} {counts} {tally.began} {tally.skip}")
    }

    current = made[made.size - 1]
    row = row_in(results.format(evidence, walk), zone)
    expect row.status == current.status()
    expect row.activations == "{current.trips}" and row.restores == "{current.restores}"
  }

  wanted: List<Text> = [
    "zone", "attempt", "status", "activations", "restores", "retest_reason", "skip_reason",
  ]
  expect columns(evidence, walk, wanted) == expected
}

type CodedStep = trip(kind: Bit) | restore(kind: Bit) | retest

// What the inspector would write down about one attempt, with two kinds of alarm.
data CodedTally { trips: List<Int> = [], restores: Int = 0, open: [Int; 2] = [0, 0] }

fn CodedTally.status(self, code: Str) -> Str {
  if @trips.is_empty() and @restores == 0 { return "silent" }
  has_tripped = @trips.any(sent => code == "" or code == "{sent}")
  if has_tripped and @open == [0, 0] { "passed" } else { "unfinished" }
}

test "any walk with right and wrong codes agrees with a tally of each attempt" (
  steps: List<CodedStep>,
) {
  pairs: Codes = [fire, tamper]
  code = each("1110", "1137", "")
  walk = plan.parse("account,zone,code\n1234,1,{code}\n", pairs)
  retest = Order { action: :retest, device: DeviceId { account: "1234", zone: 1 }, reason: "Why" }

  var evidence = State.new(), made: List<CodedTally> = [CodedTally {}]
  for at, step in steps.first_items(190) {  // These don't reach attempt 99.
    edit tally = made[made.size - 1]
    match step {
      :trip(kind) => {
        tally.trips.push(pairs[kind].activation)
        tally.open[kind] += 1
        _ = hear(edit evidence, at, "{pairs[kind].activation} 01 001", 1s * at)
      }
      :restore(kind) => {
        tally.restores += 1
        tally.open[kind] = max(tally.open[kind] - 1, 0)
        _ = hear(edit evidence, at, "{pairs[kind].restore} 01 001", 1s * at)
      }
      :retest => {
        if tally.status(code) != "silent" { made.push(CodedTally {}) }
        _ = evidence.carry_out(retest, walk)
      }
    }
  }

  expect columns(evidence, walk, ["status", "activations", "restores"])
    == made.map(tally => "{tally.status(code)} {tally.trips.size} {tally.restores}")

  current = made[made.size - 1]
  row = row_in(results.format(evidence, walk), zone: 1)
  expect row.status == current.status(code)
  if code != ""
      and current.trips.all(sent => "{sent}" != code)
      and current.trips.last() is some(last) {
    expect row.note.contains("expected {code}, sent {last}")
  } else {
    expect not row.note.contains("expected")
  }
}
