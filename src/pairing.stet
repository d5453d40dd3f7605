// Gives each activation a restore of its own, for one pair of codes.
import sorted
import ./codes { CodePair }
import ./verdict { Entry }

part proofs/pairing

pub spec fn has_own_restores(entries: [Entry], pair: CodePair) -> Bool {
  any own: SpecMap<Int, Int> { is_pairing(entries, pair, own) }
}

// Whether `own` takes each activation's position to that of a restore which no other has.
spec fn is_pairing(entries: [Entry], pair: CodePair, own: SpecMap<Int, Int>) -> Bool {
  every alarm in 0..entries.size {
    if entries[alarm].code == pair.activation {
      own.get(alarm) is some(restore)
        and can_restore(entries, pair, alarm, restore)
        and every other in 0..entries.size { other == alarm or own.get(other) != restore }
    }
  }
}

// One and the same restore has to follow the activation in all three ways.
spec fn can_restore(entries: [Entry], pair: CodePair, alarm: Int, restore: Int) -> Bool {
  0 <= alarm < restore < entries.size
    and entries[restore].code == pair.restore
    and entries[alarm].sent_at <= entries[restore].sent_at
    and entries[alarm].place <= entries[restore].place
}

// Whether the timestamps, or else the numbers, agree with the order of arrival.
pub spec fn is_orderly(entries: [Entry]) -> Bool {
  entries.sorted((a, b) => a.sent_at < b.sent_at) or entries.sorted((a, b) => a.place < b.place)
}

// The activations that await a restore, by rank and then by position in the history.
type Waiting = sorted.SortedMap<(Int, Int), ()>

// A restore has to follow its activation as they arrived, by their timestamps and by their numbers.
// An old restore may be held up on the way or be paired a new timestamp, a panel's clock may be set
// back, and its numbers may start again.
//
// Each restore is tried on the waiting activation that ranks nearest before it, which leaves those
// that are easier to follow. They rank by number if the numbers are out of order, and otherwise by
// timestamp. If both are out of order, that can miss a pairing.
pub fn count_unrestored(entries: [Entry], pair: CodePair) -> Size {
  claim if result == 0 { has_own_restores(entries, pair) }
  claim if has_own_restores(entries, pair) and is_orderly(entries) { result == 0 }

  by_number = not is_numbered_in_order(entries, pair)
  var waiting: Waiting = sorted.SortedMap.new()
  spec var paired = SpecMap<Int, Int>()
  spec is_solvable = has_own_restores(entries, pair) and is_orderly(entries)
  for at, entry in entries {
    invariant waiting.is_valid() and is_waiting(entries, pair, by_number, at, paired, waiting)
    invariant is_paired_so_far(entries, pair, at, paired)

    // No choice so far has ruled out a complete pairing.
    invariant if is_solvable { can_finish(entries, pair, at, paired) }

    key = (rank(entry, by_number), at)
    if entry.code == pair.restore
        and nearest_before(waiting, key) is some(nearest)
        and entries[nearest.1].sent_at <= entry.sent_at
        and entries[nearest.1].place <= entry.place {
      prove if is_solvable {
        can_finish(entries, pair, at + 1, paired.with_entry(nearest.1, at))
      } by {
        nearest_is_best(entries, pair, at, paired, nearest.1)
      }

      _ = waiting.remove(nearest)
      spec paired = paired.with_entry(nearest.1, at)
    } else {
      prove if is_solvable { can_finish(entries, pair, at + 1, paired) } by {
        spare_is_not_needed(entries, pair, at, paired)
      }
    }

    if entry.code == pair.activation { _ = waiting.put(key, ()) }
  }

  prove if waiting.size > 0 { not can_finish(entries, pair, entries.size, paired) } by {
    left = waiting.entries()[0].key
    prove entries[left.1].code == pair.activation and not paired.has(left.1)
  }

  waiting.size
}

fn rank(entry: Entry, by_number: Bool) -> Int {
  if by_number { entry.place } else { entry.sent_at.micros() }
}

// Other codes are left out, so that they have no say in how this pair's reports are matched.
fn is_numbered_in_order(entries: [Entry], pair: CodePair) -> Bool {
  claim result == every later in 0..entries.size {
    every earlier in 0..later {
      if pair.has(entries[earlier].code) and pair.has(entries[later].code) {
        entries[earlier].place <= entries[later].place
      }
    }
  }

  entries.filter(entry => pair.has(entry.code)).map(entry => entry.place).is_sorted()
}

fn nearest_before(waiting: Waiting, limit: (Int, Int)) -> (Int, Int)? {
  proved require waiting.is_valid()
  claim if result is some(nearest) { waiting.has(nearest) and nearest <= limit }
  claim every key: (Int, Int) {
    if waiting.has(key) and key <= limit { result is some(nearest) and key <= nearest }
  }

  waiting.iter().at_most(limit).descending().next()?.key
}
