// Decides whether a device has passed, from the reports that were counted for it.
import sorted
import ./codes { CodePair, Codes }
import ./ids { Code }

part proofs/pairing

pub data Entry {
  code: Code,
  sent_at: Moment,
  // The panel last used this report's number for the same event. So it's either a very late resend,
  // or a new event from a panel that has started its numbers again.
  may_be_resend: Bool = false,
  place: Int = 0,  // Where it comes in its panel's numbering (numbering.stet).
}

pub type Status = passed | unfinished | silent

// `history` is in the order that the reports arrived. `expected` is the device's code, if the list
// gives it one.
pub fn status(history: [Entry], pairs: Codes, expected: Code?) -> Status {
  // A device has earned a pass when it has an activation that's surely new, with its code if it has
  // one, and each activation with any given code has its own later restore.
  spec is_earned = (any entry in history {
    not entry.may_be_resend
      and (expected is none or expected == entry.code)
      and any pair in pairs { entry.code == pair.activation }
  }) and every pair in pairs { is_restored_either_way(history, pair) }

  // It passes only then. It always does, unless its timestamps and numbers are both out of order.
  claim if result is :passed { is_earned }
  claim if is_earned and is_orderly(history) { result is :passed }

  // It's silent exactly when it has sent none of the inspector's codes.
  claim (result is :silent) == is_silent(history, pairs)

  if has_new_activation(history, pairs, expected) {
    if pairs.all(pair => restores_owed(history, pair) == 0) { :passed } else { :unfinished }
  } else if is_silent(history, pairs) {
    :silent
  } else {
    :unfinished
  }
}

// A device's own code has no say in this.
pub fn is_silent(history: [Entry], pairs: Codes) -> Bool {
  claim result == every entry in history {
    every pair in pairs { entry.code != pair.activation and entry.code != pair.restore }
  }

  not history.any(entry => codes.is_given(entry.code, pairs))
}

// After a retest, every activation may be a resend of one from an earlier attempt.
pub fn has_new_activation(history: [Entry], pairs: Codes, expected: Code?) -> Bool {
  history.any(
    entry => not entry.may_be_resend
      and codes.is_activation(entry.code, pairs)
      and (expected is none or expected == entry.code)
  )
}

// There's no telling whether a possible resend is a new event, so a device has to pass either way.
pub fn restores_owed(history: [Entry], pair: CodePair) -> Size {
  claim if result == 0 { is_restored_either_way(history, pair) }
  claim if is_restored_either_way(history, pair) and is_orderly(history) { result == 0 }

  owed = count_unrestored(history, pair)
  if history.all(entry => not entry.may_be_resend) { return owed }

  max(owed, count_unrestored(surely_new(history), pair))
}

fn surely_new(history: [Entry]) -> List<Entry> { history.filter(entry => not entry.may_be_resend) }

// The activations that await a restore, by rank and then by position in the history.
type Waiting = sorted.SortedMap<(Int, Int), ()>

// A restore has to follow its activation as they arrived, by their timestamps and by their numbers.
// An old restore may be held up on the way or be given a new timestamp, a panel's clock may be set
// back, and its numbers may start again.
//
// Each restore is tried on the waiting activation that ranks nearest before it, which leaves those
// that are easier to follow. They rank by number if the numbers are out of order, and otherwise by
// timestamp. If both are out of order, that can miss a pairing.
fn count_unrestored(entries: [Entry], pair: CodePair) -> Size {
  claim if result == 0 { has_own_restores(entries, pair) }
  claim if has_own_restores(entries, pair) and is_orderly(entries) { result == 0 }

  by_number = not is_numbered_in_order(entries, pair)
  var waiting: Waiting = sorted.SortedMap.new()
  spec var given = SpecMap<Int, Int>()
  spec is_solvable = has_own_restores(entries, pair) and is_orderly(entries)
  for at, entry in entries {
    invariant waiting.is_valid() and is_waiting(entries, pair, by_number, at, given, waiting)
    invariant is_paired_so_far(entries, pair, at, given)

    // No choice so far has ruled out a complete pairing.
    invariant if is_solvable { can_finish(entries, pair, at, given) }

    key = (entry.rank(by_number), at)
    if entry.code == pair.restore
        and nearest_before(waiting, key) is some(nearest)
        and entries[nearest.1].sent_at <= entry.sent_at
        and entries[nearest.1].place <= entry.place {
      prove if is_solvable {
        can_finish(entries, pair, at + 1, given.with_entry(nearest.1, at))
      } by {
        nearest_is_best(entries, pair, at, given, nearest.1)
      }

      _ = waiting.remove(nearest)
      spec given = given.with_entry(nearest.1, at)
    } else {
      prove if is_solvable { can_finish(entries, pair, at + 1, given) } by {
        spare_is_not_needed(entries, pair, at, given)
      }
    }

    if entry.code == pair.activation { _ = waiting.put(key, ()) }
  }

  prove if waiting.size > 0 { not can_finish(entries, pair, entries.size, given) } by {
    left = waiting.entries()[0].key
    prove entries[left.1].code == pair.activation and not given.has(left.1)
  }

  waiting.size
}

fn Entry.rank(self, by_number: Bool) -> Int {
  if by_number { @place } else { @sent_at.micros() }
}

// Other codes are left out, so that they have no say in how this pair's reports are matched.
fn is_numbered_in_order(entries: [Entry], pair: CodePair) -> Bool {
  claim result == every later in 0..entries.size {
    every earlier in 0..later {
      if pair.has(entries[earlier].code) and pair.has(entries[later].code) {
        entries[earlier].place <= entries[later].place
      }
    }
  }

  entries.filter(entry => pair.has(entry.code)).map(entry => entry.place).is_sorted()
}

fn nearest_before(waiting: Waiting, limit: (Int, Int)) -> (Int, Int)? {
  proved require waiting.is_valid()
  claim if result is some(nearest) { waiting.has(nearest) and nearest <= limit }
  claim every key: (Int, Int) {
    if waiting.has(key) and key <= limit { result is some(nearest) and key <= nearest }
  }

  waiting.iter().at_most(limit).descending().next()?.key
}

// Both with and without the possible resends.
spec fn is_restored_either_way(history: [Entry], pair: CodePair) -> Bool {
  sure = history.filter(entry => not entry.may_be_resend)
  has_own_restores(history, pair) and has_own_restores(sure, pair)
}

spec fn has_own_restores(entries: [Entry], pair: CodePair) -> Bool {
  any own: SpecMap<Int, Int> { is_pairing(entries, pair, own) }
}

// Whether `own` takes each activation's position to that of a restore which no other is given.
spec fn is_pairing(entries: [Entry], pair: CodePair, own: SpecMap<Int, Int>) -> Bool {
  every alarm in 0..entries.size {
    if entries[alarm].code == pair.activation {
      own.get(alarm) is some(restore)
        and can_restore(entries, pair, alarm, restore)
        and every other in 0..entries.size { other == alarm or own.get(other) != restore }
    }
  }
}

// One and the same restore has to follow the activation in all three ways.
spec fn can_restore(entries: [Entry], pair: CodePair, alarm: Int, restore: Int) -> Bool {
  0 <= alarm < restore < entries.size
    and entries[restore].code == pair.restore
    and entries[alarm].sent_at <= entries[restore].sent_at
    and entries[alarm].place <= entries[restore].place
}

// Whether the timestamps, or else the numbers, agree with the order of arrival.
spec fn is_orderly(entries: [Entry]) -> Bool {
  entries.sorted((a, b) => a.sent_at < b.sent_at) or entries.sorted((a, b) => a.place < b.place)
}
