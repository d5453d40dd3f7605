import ./helpers { hear }

const alarm = "1110 01 001"
const restore = "3110 01 001"

test "a resend is a repeat, even with a new timestamp and after other reports" {
  var state = State {}
  expect hear(edit state, 1, alarm, 0s) == :counted
  expect hear(edit state, 2, restore, 1s) == :counted
  expect hear(edit state, 1, alarm, each(0s, 10s, 5m)) == :repeat
  expect state.entries.size() == 2
}

test "a report is new if its account, sequence number or event differs" {
  var state = State {}
  expect hear(edit state, 1, alarm, 0s) == :counted
  expect hear(edit state, 1, alarm, 0s, account: "5678") == :counted
  expect hear(edit state, 2, alarm, 0s) == :counted
  expect hear(edit state, 1, each(restore, "1110 02 001", "1110 01 002"), 0s) == :counted
}

test "a resend after a long outage is a repeat, and so is a late copy of it" {
  var state = State {}
  expect hear(edit state, 1, restore, 0s) == :counted
  expect hear(edit state, 1, alarm, 1s, account: "5678") == :counted
  expect hear(edit state, 1, restore, 2h) == :repeat
  expect hear(edit state, 2, alarm, 2h) == :counted
  expect hear(edit state, 1, restore, 2h) == :repeat
}

test "a panel that restarts its numbering can trip the same device again" {
  var state = State {}
  expect hear(edit state, 1, alarm, 0s) == :counted
  expect hear(edit state, 2, restore, 1s) == :counted
  expect hear(edit state, 1, alarm, 301s) == :counted
  expect hear(edit state, 1, alarm, 302s) == :repeat
}

test "a panel that never changes its number can trip the same device again at once" {
  var state = State {}
  expect hear(edit state, 0, alarm, 0s) == :counted
  expect hear(edit state, 0, restore, 1s) == :counted
  expect hear(edit state, 0, alarm, 0s) == :repeat
  expect hear(edit state, 0, alarm, 2s) == :counted
  expect hear(edit state, 0, alarm, 3s) == :repeat
}

test "a number is used again after 9999, however soon" {
  var state = State {}
  for sequence in 1..=9999 { expect hear(edit state, sequence, alarm, 0s) == :counted }
  expect hear(edit state, 1, alarm, 1m) == :counted
}

test "a resend with a new timestamp is known after 4,999 other reports, and not after 5,000" {
  (between, outcome) = each((4_999, Outcome.repeat), (5_000, Outcome.counted))
  var state = State {}
  for sequence in 0..=between { expect hear(edit state, sequence, alarm, 0s) == :counted }
  expect hear(edit state, 0, alarm, 1m) == outcome
}

test "at the limit a new report is refused, and a repeat is still known" {
  var state = State {}
  expect hear(edit state, 1, alarm, 0s, limit: 1) == :counted
  expect hear(edit state, 2, restore, 0s, limit: 1) == :no_room
  expect hear(edit state, 2, restore, 0s, limit: 1) == :no_room
  expect hear(edit state, 1, alarm, 0s, limit: 1) == :repeat
  expect state.report_count() == 1
}

// The proofs take the store's word for the order of its keys, so this goes past 9, 99 and 255.
test "a device's history has its own reports, in the order that they arrived" {
  devices = [
    DeviceId { account: "123", zone: 1 },
    DeviceId { account: "123", zone: 10 },
    DeviceId { account: "1230", zone: 1 },
  ]
  var state = State {}
  for at in 0..900 {
    DeviceId { account, zone } = devices[at % 3]
    event = "{at.zero_pad(4)} 01 {zone.zero_pad(3)}"
    expect hear(edit state, at, event, 1h - 1s * at, account) == :counted
  }

  expect state.devices() == devices
  for first, device in devices {
    expect state.history(device).map(entry => Int(entry.code))
      == List.filled_by(300, at => first + 3 * at)
  }
}

test "evidence can't be changed or removed" {
  var before = State {}
  _ = hear(edit before, 1, alarm, 0s)

  var after = copy before, tx = saved_state.fake_tx("", Moment.epoch())
  if each(true, false) {
    after.entries.remove(("1234", 1, 0))
  } else {
    expect after.entries.update(("1234", 1, 0), entry => { entry.code = 3110 })
  }

  saved_state.run_rules(before, after, edit tx)
  expect tx.broken_rule is not none
}
