// Words the table's NOTE column.
import ./codes { Codes }
import ./findings { Finding }
import ./ids { Code }
import ./verdict { Entry }

pub fn note_on(finding: Finding, pairs: Codes) -> Text {
  remark = finding.skip_reason else obstacles(finding.reports, pairs, finding.expected)
  number = finding.attempt_number
  if number == 1 { remark } else { join_remarks("attempt {number}", remark) }
}

fn join_remarks(first: Str, rest: Str) -> Text {
  if rest == "" { first } else { "{first}; {rest}" }
}

// Says what stands between a device and a pass.
fn obstacles(history: [Entry], pairs: Codes, expected: Code?) -> Text {
  if expected is some(code)
      and history.all(entry => entry.code != code)
      and history.last_where(entry => codes.is_activation(entry.code, pairs)) is some(sent) {
    // The rest is what it would lack if any code would do.
    mismatch = "expected {code.zero_pad(4)}, sent {sent.code.zero_pad(4)}"
    return join_remarks(mismatch, what_is_missing(history, pairs, none))
  }

  what_is_missing(history, pairs, expected)
}

fn what_is_missing(history: [Entry], pairs: Codes, expected: Code?) -> Text {
  var owed = List<Text>()
  for pair in pairs {
    missing = verdict.restores_owed(history, pair)
    if missing > 0 { owed.push("{missing} x {pair.restore.zero_pad(4)}") }
  }

  if not owed.is_empty() { return "needs restore {owed.join(", ")}{hint(history)}" }
  if verdict.has_new_activation(history, pairs, expected) { return "" }
  if history.any(entry => codes.is_activation(entry.code, pairs)) {
    return "needs a new activation"
  }

  if history.any(entry => codes.is_restore(entry.code, pairs)) {
    return "restored, but never activated"
  }

  latest = history.last() else return ""
  "sent only other codes, last {latest.code.zero_pad(4)}"
}

// Why a restore may be owed even though one was sent.
fn hint(history: [Entry]) -> Text {
  if history.any(entry => entry.may_be_resend) {
    " (a report may be a resend)"
  } else if not history.map(entry => entry.place).is_sorted() {
    " (its reports are numbered out of order)"
  } else if not history.map(entry => entry.sent_at).is_sorted() {
    " (its reports are stamped out of order)"
  } else {
    ""
  }
}
