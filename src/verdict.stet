// Decides whether a device has passed, from the reports that were counted for it.
import ./codes { CodePair, Codes }
import ./ids { Code }
import ./pairing { count_unrestored, has_own_restores, is_orderly }

pub data Entry {
  code: Code,
  sent_at: Moment,
  // The panel last used this report's number for the same event. So it's either a very late resend,
  // or a new event from a panel that has started its numbers again.
  may_be_resend: Bool = false,
  place: Int = 0,  // Where it comes in its panel's numbering (numbering.stet).
}

pub type Status = passed | unfinished | silent

// `history` is in the order that the reports arrived. `expected` is the device's code, if the list
// gives it one.
pub fn status(history: [Entry], pairs: Codes, expected: Code?) -> Status {
  // A device has earned a pass when it has an activation that's surely new, with its code if it has
  // one, and each activation with any given code has its own later restore.
  spec is_earned = (any entry in history {
    not entry.may_be_resend
      and (expected is none or expected == entry.code)
      and any pair in pairs { entry.code == pair.activation }
  }) and every pair in pairs { is_restored_either_way(history, pair) }

  // It passes only then. It always does, unless its timestamps and numbers are both out of order.
  claim if result is :passed { is_earned }
  claim if is_earned and is_orderly(history) { result is :passed }

  // It's silent exactly when it has sent none of the inspector's codes.
  claim (result is :silent) == is_silent(history, pairs)

  if has_new_activation(history, pairs, expected) {
    if pairs.all(pair => restores_owed(history, pair) == 0) { :passed } else { :unfinished }
  } else if is_silent(history, pairs) {
    :silent
  } else {
    :unfinished
  }
}

// A device's own code has no say in this.
pub fn is_silent(history: [Entry], pairs: Codes) -> Bool {
  claim result == every entry in history {
    every pair in pairs { entry.code != pair.activation and entry.code != pair.restore }
  }

  not history.any(entry => codes.is_given(entry.code, pairs))
}

// After a retest, every activation may be a resend of one from an earlier attempt.
pub fn has_new_activation(history: [Entry], pairs: Codes, expected: Code?) -> Bool {
  history.any(
    entry => not entry.may_be_resend
      and codes.is_activation(entry.code, pairs)
      and (expected is none or expected == entry.code)
  )
}

// There's no telling whether a possible resend is a new event, so a device has to pass either way.
pub fn restores_owed(history: [Entry], pair: CodePair) -> Size {
  claim if result == 0 { is_restored_either_way(history, pair) }
  claim if is_restored_either_way(history, pair) and is_orderly(history) { result == 0 }

  owed = count_unrestored(history, pair)
  if history.all(entry => not entry.may_be_resend) { return owed }

  max(owed, count_unrestored(surely_new(history), pair))
}

fn surely_new(history: [Entry]) -> List<Entry> { history.filter(entry => not entry.may_be_resend) }

// Both with and without the possible resends.
spec fn is_restored_either_way(history: [Entry], pair: CodePair) -> Bool {
  sure = history.filter(entry => not entry.may_be_resend)
  has_own_restores(history, pair) and has_own_restores(sure, pair)
}
