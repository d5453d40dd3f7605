// Lemmas about giving each activation a restore of its own. Reports are named by their positions.
// Those before `at` have been dealt with, and `paired` has the restores that they've supplied.
part of pairing

// Whether `waiting` has just the activations so far that have no restore yet.
spec fn is_waiting(
  entries: [Entry],
  pair: CodePair,
  by_number: Bool,
  at: Int,
  paired: SpecMap<Int, Int>,
  waiting: Waiting,
) -> Bool {
  at <= entries.size
    and (every alarm in 0..at {
      if entries[alarm].code == pair.activation and not paired.has(alarm) {
        waiting.has((rank(entries[alarm], by_number), alarm))
      }
    })
    and every key: (Int, Int) {
      if waiting.has(key) {
        0 <= key.1 < at
          and entries[key.1].code == pair.activation
          and not paired.has(key.1)
          and key.0 == rank(entries[key.1], by_number)
      }
    }
}

spec fn is_paired_so_far(
  entries: [Entry],
  pair: CodePair,
  at: Int,
  paired: SpecMap<Int, Int>,
) -> Bool {
  every alarm in 0..entries.size {
    if paired.get(alarm) is some(restore) {
      restore < at
        and can_restore(entries, pair, alarm, restore)
        and every other in 0..entries.size { other == alarm or paired.get(other) != restore }
    }
  }
}

// Whether the reports from `at` on can restore every activation that still needs it.
spec fn can_finish(entries: [Entry], pair: CodePair, at: Int, paired: SpecMap<Int, Int>) -> Bool {
  any rest: SpecMap<Int, Int> { finishes(entries, pair, at, paired, rest) }
}

spec fn finishes(
  entries: [Entry],
  pair: CodePair,
  at: Int,
  paired: SpecMap<Int, Int>,
  rest: SpecMap<Int, Int>,
) -> Bool {
  every alarm in 0..entries.size {
    if entries[alarm].code == pair.activation and not paired.has(alarm) {
      rest.get(alarm) is some(restore)
        and restore >= at
        and can_restore(entries, pair, alarm, restore)
        and every other in 0..entries.size { other == alarm or rest.get(other) != restore }
    }
  }
}

proof fn finish_with(
  entries: [Entry],
  pair: CodePair,
  at: Int,
  paired: SpecMap<Int, Int>,
  rest: SpecMap<Int, Int>,
) {
  require finishes(entries, pair, at, paired, rest)
  claim can_finish(entries, pair, at, paired)
}

// Whether the report at `at` could restore this activation, which still needs that.
spec fn could_take(
  entries: [Entry],
  pair: CodePair,
  at: Int,
  paired: SpecMap<Int, Int>,
  alarm: Int,
) -> Bool {
  can_restore(entries, pair, alarm, at)
    and entries[alarm].code == pair.activation
    and not paired.has(alarm)
}

proof fn spare_is_not_needed(entries: [Entry], pair: CodePair, at: Int, paired: SpecMap<Int, Int>) {
  require can_finish(entries, pair, at, paired)
  require every alarm in 0..at { not could_take(entries, pair, at, paired, alarm) }
  claim can_finish(entries, pair, at + 1, paired)
}

// If some other activation was to have this restore, it can have the one meant for `nearest`.
proof fn nearest_is_best(
  entries: [Entry],
  pair: CodePair,
  at: Int,
  paired: SpecMap<Int, Int>,
  nearest: Int,
) {
  require can_finish(entries, pair, at, paired), could_take(entries, pair, at, paired, nearest)
  require every alarm in 0..at {
    every later in at..entries.size {
      if could_take(entries, pair, at, paired, alarm)
          and can_restore(entries, pair, nearest, later) {
        can_restore(entries, pair, alarm, later)
      }
    }
  }

  claim can_finish(entries, pair, at + 1, paired.with_entry(nearest, at))

  next = paired.with_entry(nearest, at)
  prove every rest: SpecMap<Int, Int> {
    if finishes(entries, pair, at, paired, rest) { can_finish(entries, pair, at + 1, next) }
  } by {
    if range_list(0, at).first_where(alarm => rest.get(alarm) == at and alarm != nearest)
          is some(rival)
        and rest.get(nearest) is some(freed) {
      finish_with(entries, pair, at + 1, next, rest.without(nearest).with_entry(rival, freed))
    } else {
      finish_with(entries, pair, at + 1, next, rest)
    }
  }
}
