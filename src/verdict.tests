import ./helpers { fire, tamper }

const pairs: Codes = [fire, tamper]

fn entry(code: Code, second: Int) -> Entry { Entry { code, sent_at: Moment.from_seconds(second) } }

// The status after these codes arrive, all in the same second.
fn status_after(sent: [Code], expected: Code? = none) -> Status {
  status(sent.map(code => entry(code, 0)), pairs, expected)
}

expect status_after([]) == :silent
expect status_after([1602]) == :silent
expect status_after([1110]) == :unfinished
expect status_after([3110]) == :unfinished
expect status_after([1110, 3110]) == :passed
expect status_after([3110, 1110, 1602, 3110, 3110]) == :passed

test "each activation needs a later restore of its own" {
  expect status_after([3110, 1110]) == :unfinished
  expect status_after([1110, 1110, 3110]) == :unfinished
  expect status_after([1110, 3110, 3110, 1110]) == :unfinished
  expect status_after([1110, 1110, 3110, 3110]) == :passed
}

test "a restore clears only its own kind of activation" {
  expect status_after([1110, 3137]) == :unfinished
  expect status_after([1110, 1137, 3110, 3110]) == :unfinished
  expect status_after([1110, 1137, 3110, 3137]) == :passed
}

test "a restore has to be later by its timestamp, and by its arrival" {
  expect status([entry(1110, 10), entry(3110, 9)], pairs, none) == :unfinished
  expect status([entry(3110, 10), entry(1110, 9)], pairs, none) == :unfinished
  expect status([entry(1110, 0), entry(1110, 10), entry(3110, 15), entry(3110, 5)], pairs, none)
    == :passed
}

test "a device has to pass both with and without the reports that may be resends" {
  alarm = entry(1110, 0)
  restore = entry(3110, 0)
  maybe_alarm = Entry { ..alarm, may_be_resend: true }
  maybe_restore = Entry { ..restore, may_be_resend: true }
  expect status([alarm, restore, alarm, maybe_restore], pairs, none) == :unfinished
  expect status([alarm, restore, alarm, maybe_restore, restore], pairs, none) == :passed
  expect status([alarm, restore, maybe_alarm], pairs, none) == :unfinished
  expect status([alarm, restore, maybe_alarm, maybe_restore], pairs, none) == :passed
  expect status([alarm, restore, alarm, maybe_alarm, maybe_restore, maybe_restore], pairs, none)
    == :unfinished
}

test "activations that may all be resends don't pass a device" {
  maybe_alarm = Entry { ..entry(1110, 0), may_be_resend: true }
  restore = Entry { ..entry(3110, 0), may_be_resend: each(true, false) }
  expect status([maybe_alarm, restore], pairs, none) == :unfinished
  expect status([maybe_alarm, restore, entry(1137, 0), entry(3137, 0)], pairs, none) == :passed
}

// This doesn't go by pairings, so it doesn't share a mistake in the claims' spec functions.
test "a device that's in alarm isn't passed, and a possible resend never clears a sure alarm" {
  choices: [Code; 4] = [1110, 3110, 1137, 3137]
  for size in 0..=5 {
    for number in 0..8.pow(size) {
      digits = List.filled_by(size, at => number / 8.pow(at) % 8)
      history =
        digits.map(digit => Entry { ..entry(choices[digit / 2], 0), may_be_resend: digit % 2 == 1 })
      if status(history, pairs, none) is not :passed { continue }
      for at, alarm in history {
        pair = pairs.first_where(one => one.activation == alarm.code) else continue
        expect history[at..].any(
          later => later.code == pair.restore and (alarm.may_be_resend or not later.may_be_resend)
        )
      }
    }
  }
}

test "a device with a code passes only on that code, and isn't silent once it has sent another" {
  expect status_after([1110, 3110], expected: 1110) == :passed
  expect status_after([1137, 3137], expected: 1110) == :unfinished
  expect status_after([1137, 3137, 3110], expected: 1110) == :unfinished
  expect status_after([3137], expected: 1110) == :unfinished
  expect status_after([1602], expected: 1110) == :silent
}

test "a wrong code holds a device back only until it's restored" {
  expect status_after([1137, 3137, 1110, 3110], expected: 1110) == :passed
  expect status_after([1110, 3110, 1137, 3137], expected: 1110) == :passed
  expect status_after([1137, 1110, 3110], expected: 1110) == :unfinished
  expect status_after([1137, 1110, 3110, 3137], expected: 1110) == :passed
}

test "a possible resend of a device's code doesn't pass it, even beside a new wrong one" {
  maybe_alarm = Entry { ..entry(1110, 0), may_be_resend: true }
  history = [maybe_alarm, entry(3110, 0), entry(1137, 0), entry(3137, 0)]
  expect status(history, pairs, expected: 1110) == :unfinished
}

// The spec's words, done by hand: each activation crosses off the first free restore after it.
fn unrestored_by_hand(sent: [Code], pair: CodePair) -> Int {
  var used = Set<Int>(), unrestored = 0
  for at, code in sent {
    if code != pair.activation { continue }
    var later = at + 1
    while later < sent.size and (sent[later] != pair.restore or used.has(later)) { later += 1 }
    if later < sent.size { used.add(later) } else { unrestored += 1 }
  }

  unrestored
}

test "every history of up to seven reports agrees with matching them by hand" {
  choices: [Code; 4] = [1110, 3110, 1137, 3137]
  for size in 0..=7 {
    for number in 0..4.pow(size) {
      sent = List.filled_by(size, at => choices[number / 4.pow(at) % 4])
      history = List.filled_by(size, at => entry(sent[at], at))
      for pair in pairs {
        expect restores_owed(history, pair) == unrestored_by_hand(sent, pair)
      }

      has_passed = (sent.has(1110) or sent.has(1137))
        and pairs.all(pair => unrestored_by_hand(sent, pair) == 0)
      expect (status(history, pairs, none) is :passed) == has_passed
      for pair in pairs {
        expect (status(history, pairs, expected: pair.activation) is :passed)
          == (has_passed and sent.has(pair.activation))
      }
    }
  }
}

type Small = Int where 0 <= it <= 4
data Sent { is_alarm: Bool, second: Small, place: Small }

fn history_of(sent: [Sent]) -> List<Entry> {
  sent.map(one => Entry {
    ..entry(if one.is_alarm { 1110 } else { 3110 }, one.second),
    place: one.place,
  })
}

// Tries every way to give the alarms from `at` on their own restores. One and the same restore has
// to follow an alarm by arrival, by timestamp and by number.
fn fewest_unrestored(sent: [Sent], at: Size = 0, used: [Int] = []) -> Int {
  alarm = sent.get(at) else return 0
  if not alarm.is_alarm { return fewest_unrestored(sent, at + 1, used) }

  var fewest = 1 + fewest_unrestored(sent, at + 1, used)
  for later, restore in sent {
    follows = later > at and restore.second >= alarm.second and restore.place >= alarm.place
    if follows and not restore.is_alarm and not used.has(later) {
      fewest = min(fewest, fewest_unrestored(sent, at + 1, used + [later]))
    }
  }

  fewest
}

fn expect_right_debt(sent: [Sent]) {
  owed = restores_owed(history_of(sent), fire)
  if sent.map(one => one.second).is_sorted() or sent.map(one => one.place).is_sorted() {
    expect owed == fewest_unrestored(sent)
  } else {
    expect fewest_unrestored(sent) <= owed <= sent.count(one => one.is_alarm)
  }
}

test "every history of up to four reports, however stamped and numbered, owes what a search says" {
  for size in 0..=4 {
    for number in 0..18.pow(size) {
      digits = List.filled_by(size, at => number / 18.pow(at) % 18)
      expect_right_debt(digits.map(digit => Sent {
        is_alarm: digit < 9,
        second: digit / 3 % 3,
        place: digit % 3,
      }))
    }
  }
}

test "a longer history owes what a search says, whichever orders it has" (drawn: List<Sent>) {
  sent = drawn.first_items(10)  // The search takes exponential time.
  expect_right_debt(sent)
  expect_right_debt(sent.sorted_by(one => one.second))
  expect_right_debt(sent.sorted_by(one => one.place))
}

fn numbered(code: Code, second: Int, place: Int) -> Entry { Entry { ..entry(code, second), place } }

test "a pairing can be missed only if that pair's timestamps and numbers are both out of order" {
  alarms: List<Entry> = [numbered(1110, 0, 1), numbered(1110, 20, 2)]
  others: List<Entry> = [numbered(1602, 0, 0), numbered(1137, 0, 0), numbered(3137, 0, 0)]
  expect status(alarms + [numbered(3110, 10, 3), numbered(3110, 30, 4)] + others, pairs, none)
    == :passed

  // The first restore is tried only on the second alarm, which is stamped after it.
  expect restores_owed(alarms + [numbered(3110, 10, 4), numbered(3110, 30, 3)], fire) == 1
}

test "an overtaken restore that keeps its timestamp still clears its own alarm" {
  sent: List<(Code, Int)> = [(1110, 4), (1110, 6), (3110, 7), (3110, 5)]
  expect status(sent.map(((code, made)) => numbered(code, made, made)), pairs, none) == :passed
}
