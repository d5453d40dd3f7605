// Lemmas about giving each activation a restore of its own. Reports are named by their positions.
// Those before `at` have been dealt with, and `given` has the restores that they've supplied.
part of verdict

// Whether `waiting` has just the activations so far that haven't been given a restore.
spec fn is_waiting(
  entries: [Entry],
  pair: CodePair,
  by_number: Bool,
  at: Int,
  given: SpecMap<Int, Int>,
  waiting: Waiting,
) -> Bool {
  at <= entries.size
    and (every alarm in 0..at {
      if entries[alarm].code == pair.activation and not given.has(alarm) {
        waiting.has((entries[alarm].rank(by_number), alarm))
      }
    })
    and every key: (Int, Int) {
      if waiting.has(key) {
        0 <= key.1 < at
          and entries[key.1].code == pair.activation
          and not given.has(key.1)
          and key.0 == entries[key.1].rank(by_number)
      }
    }
}

spec fn is_paired_so_far(
  entries: [Entry],
  pair: CodePair,
  at: Int,
  given: SpecMap<Int, Int>,
) -> Bool {
  every alarm in 0..entries.size {
    if given.get(alarm) is some(restore) {
      restore < at
        and can_restore(entries, pair, alarm, restore)
        and every other in 0..entries.size { other == alarm or given.get(other) != restore }
    }
  }
}

// Whether the reports from `at` on can restore every activation that still needs it.
spec fn can_finish(entries: [Entry], pair: CodePair, at: Int, given: SpecMap<Int, Int>) -> Bool {
  any rest: SpecMap<Int, Int> { finishes(entries, pair, at, given, rest) }
}

spec fn finishes(
  entries: [Entry],
  pair: CodePair,
  at: Int,
  given: SpecMap<Int, Int>,
  rest: SpecMap<Int, Int>,
) -> Bool {
  every alarm in 0..entries.size {
    if entries[alarm].code == pair.activation and not given.has(alarm) {
      rest.get(alarm) is some(restore)
        and restore >= at
        and can_restore(entries, pair, alarm, restore)
        and every other in 0..entries.size { other == alarm or rest.get(other) != restore }
    }
  }
}

proof fn finish_with(
  entries: [Entry],
  pair: CodePair,
  at: Int,
  given: SpecMap<Int, Int>,
  rest: SpecMap<Int, Int>,
) {
  require finishes(entries, pair, at, given, rest)
  claim can_finish(entries, pair, at, given)
}

// Whether the report at `at` could be given to this activation, which still needs one.
spec fn could_take(
  entries: [Entry],
  pair: CodePair,
  at: Int,
  given: SpecMap<Int, Int>,
  alarm: Int,
) -> Bool {
  can_restore(entries, pair, alarm, at)
    and entries[alarm].code == pair.activation
    and not given.has(alarm)
}

proof fn spare_is_not_needed(entries: [Entry], pair: CodePair, at: Int, given: SpecMap<Int, Int>) {
  require can_finish(entries, pair, at, given)
  require every alarm in 0..at { not could_take(entries, pair, at, given, alarm) }
  claim can_finish(entries, pair, at + 1, given)
}

// If some other activation was to have this restore, it can have the one meant for `nearest`.
proof fn nearest_is_best(
  entries: [Entry],
  pair: CodePair,
  at: Int,
  given: SpecMap<Int, Int>,
  nearest: Int,
) {
  require can_finish(entries, pair, at, given), could_take(entries, pair, at, given, nearest)
  require every alarm in 0..at {
    every later in at..entries.size {
      if could_take(entries, pair, at, given, alarm)
          and can_restore(entries, pair, nearest, later) {
        can_restore(entries, pair, alarm, later)
      }
    }
  }

  claim can_finish(entries, pair, at + 1, given.with_entry(nearest, at))

  next = given.with_entry(nearest, at)
  prove every rest: SpecMap<Int, Int> {
    if finishes(entries, pair, at, given, rest) { can_finish(entries, pair, at + 1, next) }
  } by {
    if range_list(0, at).first_where(alarm => rest.get(alarm) == at and alarm != nearest)
          is some(rival)
        and rest.get(nearest) is some(freed) {
      finish_with(entries, pair, at + 1, next, rest.without(nearest).with_entry(rival, freed))
    } else {
      finish_with(entries, pair, at + 1, next, rest)
    }
  }
}
