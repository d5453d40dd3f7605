// A device is tested in one or more attempts, which divide up its history. A retest only notes how
// far the history had got, so it moves no report and has no say in what's a repeat.
import ./ids { DeviceId }
import ./verdict { Entry }

pub const max_attempts = 99

pub type Reason = Text where 1 <= it.char_count() <= 200 and not has_control_char(it)

fn has_control_char(text: Str) -> Bool {
  text.chars.any(c => c is '\u{0}'..='\u{1f}' | '\u{7f}'..='\u{9f}')
}

pub data Attempt {
  reports_before: Size = 0,  // How many of the device's reports belong to earlier attempts.
  retest_reason: Reason? = none,
  skip_reason: Reason? = none,  // This counts only while the attempt is silent.
}

// A device's attempts. The last is its current one.
pub type Attempts = List<Attempt> where 1 <= it.size <= max_attempts

// What the inspector asks to have done to a device.
pub data Order { action: Action, device: DeviceId, reason: Reason }
pub type Action = retest | skip

pub type Answer = began(attempt: Size) | skipped | refused(Refusal)
pub type Refusal = not_listed | full | nothing_to_retest | not_silent | too_many_attempts

// The part of a device's history that was counted during `attempts[at]`.
pub fn reports_in(attempts: [Attempt], at: Size, history: [Entry]) -> List<Entry> {
  end = attempts.get(at + 1)?.reports_before else history.size
  history[attempts[at].reports_before..end]
}
