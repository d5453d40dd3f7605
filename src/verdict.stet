// Decides whether a device has passed, from the reports that were counted for it.
import ./codes { CodePair, Codes }
import ./ids { Code }

pub data Entry {
  code: Code,
  sent_at: Moment,
  // The panel last used this report's number for the same event. So it's either a very late resend,
  // or a new event from a panel that has started its numbers again.
  may_be_resend: Bool = false,
  place: Int = 0,  // Where it comes in its panel's numbering (numbering.stet).
}

pub type Status = passed | unfinished | silent

// `history` is in the order that the reports arrived. `expected` is the device's code, if the list
// gives it one.
pub fn status(history: [Entry], pairs: Codes, expected: Code? = none) -> Status {
  // A device has earned a pass when it has an activation that's surely new, with its code if it has
  // one, and each activation with any given code has its own later restore.
  spec is_earned = (any entry in history {
    not entry.may_be_resend
      and (expected is none or expected == entry.code)
      and any pair in pairs { entry.code == pair.activation }
  }) and every pair in pairs { is_restored_either_way(history, pair) }

  // It passes only then. It always does, unless its timestamps and numbers are both out of order.
  claim if result is :passed { is_earned }
  claim if is_earned and is_orderly(history) { result is :passed }

  // It's silent exactly when it has sent none of the inspector's codes.
  claim (result is :silent) == every entry in history {
    every pair in pairs { entry.code != pair.activation and entry.code != pair.restore }
  }

  // A device is never passed while its last word on some kind of alarm is that it's on.
  claim if result is :passed {
    every pair in pairs {
      every at in 0..history.size {
        if history[at].code == pair.activation { count_code(history[at..], pair.restore) > 0 }
      }
    }
  }

  // Nor is an alarm that was surely new ever cleared by what may be a resend of an old restore.
  claim if result is :passed {
    every pair in pairs {
      every at in 0..history.size {
        if history[at].code == pair.activation and not history[at].may_be_resend {
          any later in history[at..] { later.code == pair.restore and not later.may_be_resend }
        }
      }
    }
  } by {
    prove every pair in pairs {
      every at in 0..history.size {
        if is_restored(surely_new(history), pair)
            and history[at].code == pair.activation
            and not history[at].may_be_resend {
          any later in history[at..] { later.code == pair.restore and not later.may_be_resend }
        }
      }
    } by {
      sure_alarm_has_sure_restore(history, surely_new(history), pair, at)
    }
  }

  if has_new_activation(history, pairs, expected) {
    if pairs.all(pair => restores_owed(history, pair) == 0) { :passed } else { :unfinished }
  } else if history.any(entry => codes.is_given(entry.code, pairs)) {
    :unfinished
  } else {
    :silent
  }
}

// After a retest, every activation may be a resend of one from an earlier attempt.
pub fn has_new_activation(history: [Entry], pairs: Codes, expected: Code?) -> Bool {
  history.any(
    entry => not entry.may_be_resend
      and codes.is_activation(entry.code, pairs)
      and (expected is none or expected == entry.code)
  )
}

// There's no telling whether a possible resend is a new event, so a device has to pass either way.
pub fn restores_owed(history: [Entry], pair: CodePair) -> Size {
  claim if result == 0 { is_restored_either_way(history, pair) }
  claim if is_restored_either_way(history, pair) and is_orderly(history) { result == 0 }

  owed = owed_in_any_order(history, pair)
  if history.all(entry => not entry.may_be_resend) { return owed }

  max(owed, owed_in_any_order(surely_new(history), pair))
}

fn surely_new(history: [Entry]) -> List<Entry> { history.filter(entry => not entry.may_be_resend) }

// A restore has to follow its activation as they arrived, by their timestamps and by their numbers.
// An old restore may be held up on the way or be given a new timestamp, a panel's clock may be set
// back, and its numbers may start again.
fn owed_in_any_order(history: [Entry], pair: CodePair) -> Size {
  claim (result == 0) == is_restored_in_every_order(history, pair)

  owed = max(count_unrestored(history, pair), count_unrestored(by_timestamp(history), pair))
  max(owed, count_unrestored(by_number(history), pair))
}

// Reports from the same second stay in the order that they arrived.
fn by_timestamp(history: [Entry]) -> List<Entry> {
  claim result.sorted((a, b) => a.sent_at < b.sent_at)
  claim keeps_ties(result, history, (a, b) => a.sent_at < b.sent_at)

  history.sorted_by(entry => entry.sent_at)
}

fn by_number(history: [Entry]) -> List<Entry> {
  claim result.sorted((a, b) => a.place < b.place)
  claim keeps_ties(result, history, (a, b) => a.place < b.place)

  history.sorted_by(entry => entry.place)
}

fn count_unrestored(entries: [Entry], pair: CodePair) -> Size {
  claim (result == 0) == is_restored(entries, pair)

  var unrestored = 0, spare_restores = 0
  for at, entry in reverse entries {
    invariant 0 <= unrestored <= entries.size - at and 0 <= spare_restores <= entries.size - at
    invariant spare_restores - unrestored == surplus(entries[at..], pair)
    invariant (unrestored == 0)
      == every start in at..entries.size { surplus(entries[start..], pair) >= 0 }

    if entry.code == pair.restore { spare_restores += 1 }
    if entry.code == pair.activation {
      if spare_restores > 0 { spare_restores -= 1 } else { unrestored += 1 }
    }
  }

  unrestored
}

proof fn sure_alarm_has_sure_restore(history: [Entry], sure: [Entry], pair: CodePair, at: Int) {
  require sure == history.filter(entry => not entry.may_be_resend), is_restored(sure, pair)
  require 0 <= at < history.size, history[at].code == pair.activation, not history[at].may_be_resend
  claim any later in history[at..] { later.code == pair.restore and not later.may_be_resend }

  // The sure reports from the alarm on are a tail of `sure` with an activation, so it has a
  // restore.
  earlier = history[..at].filter(entry => not entry.may_be_resend)
  rest = history[at..].filter(entry => not entry.may_be_resend)
  prove sure[earlier.size..] == rest
  prove count_code(rest, pair.activation) > 0
  prove surplus(rest, pair) >= 0
  prove any later in rest { later.code == pair.restore }
}

// Both with and without the possible resends.
spec fn is_restored_either_way(history: [Entry], pair: CodePair) -> Bool {
  sure = history.filter(entry => not entry.may_be_resend)
  has_own_restores(history, pair) and has_own_restores(sure, pair)
}

spec fn has_own_restores(entries: [Entry], pair: CodePair) -> Bool {
  any own: SpecMap<Int, Int> { is_pairing(entries, pair, own) }
}

// Whether `own` takes each activation's position to that of a restore which no other is given.
spec fn is_pairing(entries: [Entry], pair: CodePair, own: SpecMap<Int, Int>) -> Bool {
  every alarm in 0..entries.size {
    if entries[alarm].code == pair.activation {
      own.get(alarm) is some(restore)
        and can_restore(entries, pair, alarm, restore)
        and every other in 0..entries.size { other == alarm or own.get(other) != restore }
    }
  }
}

// One and the same restore has to follow the activation in all three ways.
spec fn can_restore(entries: [Entry], pair: CodePair, alarm: Int, restore: Int) -> Bool {
  0 <= alarm < restore < entries.size
    and entries[restore].code == pair.restore
    and entries[alarm].sent_at <= entries[restore].sent_at
    and entries[alarm].place <= entries[restore].place
}

// Whether the timestamps, or else the numbers, agree with the order of arrival.
spec fn is_orderly(entries: [Entry]) -> Bool {
  entries.sorted((a, b) => a.sent_at < b.sent_at) or entries.sorted((a, b) => a.place < b.place)
}

spec fn is_restored_in_every_order(entries: [Entry], pair: CodePair) -> Bool {
  is_restored(entries, pair)
    and is_restored(by_timestamp(entries), pair)
    and is_restored(by_number(entries), pair)
}

// Each activation can be given a later restore of its own just when, from any report on, there are
// at least as many restores as activations.
spec fn is_restored(entries: [Entry], pair: CodePair) -> Bool {
  every start in 0..entries.size { surplus(entries[start..], pair) >= 0 }
}

spec fn surplus(entries: [Entry], pair: CodePair) -> Int {
  count_code(entries, pair.restore) - count_code(entries, pair.activation)
}

spec fn count_code(entries: [Entry], code: Code) -> Int {
  entries.count(entry => entry.code == code)
}
