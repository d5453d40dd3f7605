// The table that shows the inspector where each device stands.
import time
import unicode
import ./attempts { Attempt, Attempts }
import ./codes { Codes }
import ./ids { Code, DeviceId }
import ./plan { Listing, Plan }
import ./state { State }
import ./verdict { Entry }

// In the order that they're shown, which puts what needs the inspector's attention first.
pub type Standing = unfinished | silent | unlisted | skipped | passed

type Row { device: DeviceId, standing: Standing, cells: List<Text> }
  // What the inspector reads is this device's account and zone, and this standing.
  claim @cells.size == headings.size and @cells[0] == @standing.name
  claim @cells[1] == @device.account and @cells[2] == @device.zone.zero_pad(3)

const headings: List<Text> = [
  "STATUS", "ACCOUNT", "ZONE", "LABEL", "ACTIVATIONS", "RESTORES", "LAST HEARD", "NOTE",
]

pub const full_warning: Text =
  "FULL: new reports are refused, so a device that passed may be in alarm again"

pub fn format(evidence: State, walk: Plan) -> Text {
  // The table has the rows of `make_rows`, and no others.
  claim unicode.format_table called
  claim before unicode.format_table(shown, _) {
    shown == [headings] + make_rows(evidence, walk).map(row => row.cells)
  }

  rows = make_rows(evidence, walk)
  skipped = count(rows, :skipped)
  summary = "{count(rows, :passed)} of {walk.listed.size} passed, "
    + "{count(rows, :unfinished)} unfinished, {count(rows, :silent)} silent, "
    + "{count(rows, :unlisted)} unlisted"
    + if skipped > 0 { ", {skipped} skipped" } else { "" }
  var lines: List<List<Text>> = [headings]
  lines.append(rows.map(row => row.cells))
  warning = if evidence.report_count() >= state.max_reports { "{full_warning}\n" } else { "" }
  "{summary}\n{warning}\n{unicode.format_table(lines, [])}"
}

fn count(rows: [Row], standing: Standing) -> Size { rows.count(row => row.standing == standing) }

fn make_rows(evidence: State, walk: Plan) -> List<Row> {
  // Every listed device has a row, and so does any other that has activated or restored.
  claim every device, _ in walk.listed { has_row(result, device) }
  claim every device: DeviceId {
    verdict.status(evidence.history(device), walk.codes) is :silent or has_row(result, device)
  }

  // A row gives the verdict on its own device's current attempt, and only a listed device can pass.
  claim every row in result { is_right(row, evidence, walk) }

  // A device with a code is never shown as passed on other codes alone, or on a possible resend.
  claim every row in result {
    if row.standing is :passed and walk.listed.get(row.device)?.code is some(code) {
      any entry in evidence.filed_in_current(row.device) {
        entry.code == code and not entry.may_be_resend
      }
    }
  }

  var rows = List<Row>()
  for device, listing in walk.listed {
    invariant every row in rows { is_right(row, evidence, walk) }

    invariant every listed, _ in walk.listed { _rest.has(listed) or has_row(rows, listed) }

    made = evidence.attempts_of(device)
    reports = evidence.current_reports(device)
    standing = standing_of(made[made.size - 1], reports, walk.codes, listing.code)
    rows.push(make_row(standing, device, listing, made, reports, walk.codes))
  }

  heard = evidence.devices()
  for at, device in heard {
    invariant every row in rows { is_right(row, evidence, walk) }

    invariant every listed, _ in walk.listed { has_row(rows, listed) }
    invariant every done in heard[..at] {
      verdict.status(evidence.history(done), walk.codes) is :silent or has_row(rows, done)
    }

    if walk.listed.has(device) { continue }
    history = evidence.history(device)

    // With other codes, such as for a low battery or an opening, the number needn't be a zone.
    if verdict.status(history, walk.codes) is :silent { continue }
    rows.push(make_row(:unlisted, device, Listing {}, [Attempt {}], history, walk.codes))
  }

  rows.sorted_by(row => Int(row.standing))
}

// How one of a listed device's attempts stands, given the reports in it.
pub fn standing_of(attempt: Attempt, reports: [Entry], pairs: Codes, expected: Code?) -> Standing {
  match verdict.status(reports, pairs, expected) {
    :passed => :passed
    :unfinished => :unfinished
    :silent => if attempt.skip_reason is none { :silent } else { :skipped }
  }
}

spec fn has_row(rows: [Row], device: DeviceId) -> Bool {
  any row in rows { row.device == device }
}

spec fn is_right(row: Row, evidence: State, walk: Plan) -> Bool {
  is_listed = walk.listed.has(row.device)
  reports = if is_listed {
    evidence.current_reports(row.device)
  } else {
    evidence.history(row.device)
  }

  status = verdict.status(reports, walk.codes, walk.listed.get(row.device)?.code)
  is_marked = evidence.attempts_of(row.device).last()?.skip_reason is not none
  match row.standing {
    :passed => is_listed and status is :passed
    :unfinished => is_listed and status is :unfinished
    :silent => is_listed and status is :silent and not is_marked
    :skipped => is_listed and status is :silent and is_marked
    :unlisted => not is_listed and status is not :silent
  }
}

// `history` has the reports in the last of the attempts that were `made`.
fn make_row(
  standing: Standing,
  device: DeviceId,
  listing: Listing,
  made: Attempts,
  history: [Entry],
  pairs: Codes,
) -> Row {
  claim result.device == device and result.standing == standing

  activations = history.count(entry => codes.is_activation(entry.code, pairs))
  restores = history.count(entry => codes.is_restore(entry.code, pairs))
  last_heard = if history.last() is some(entry) { to_the_second(entry.sent_at) } else { "-" }
  remark = match made[made.size - 1].skip_reason {
    some(reason) if standing is :skipped => reason
    else => note(history, pairs, listing.code)
  }

  cells: List<Text> = [
    standing.name,
    device.account,
    device.zone.zero_pad(3),
    listing.label,
    "{activations}",
    "{restores}",
    last_heard,
    with_attempt(made.size, remark),
  ]
  Row { device, standing, cells }
}

pub fn to_the_second(moment: Moment) -> Text { time.Timestamp.of(moment).format_fixed(0) }

fn with_attempt(number: Size, remark: Str) -> Text {
  if number == 1 { remark } else { join_remarks("attempt {number}", remark) }
}

fn join_remarks(first: Str, rest: Str) -> Text {
  if rest == "" { first } else { "{first}; {rest}" }
}

// Says what stands between a device and a pass.
fn note(history: [Entry], pairs: Codes, expected: Code?) -> Text {
  if expected is some(code)
      and history.all(entry => entry.code != code)
      and history.last_where(entry => codes.is_activation(entry.code, pairs)) is some(sent) {
    // The rest is what it would lack if any code would do.
    mismatch = "expected {code.zero_pad(4)}, sent {sent.code.zero_pad(4)}"
    return join_remarks(mismatch, what_is_missing(history, pairs, none))
  }

  what_is_missing(history, pairs, expected)
}

fn what_is_missing(history: [Entry], pairs: Codes, expected: Code?) -> Text {
  var owed = List<Text>()
  for pair in pairs {
    missing = verdict.restores_owed(history, pair)
    if missing > 0 { owed.push("{missing} x {pair.restore.zero_pad(4)}") }
  }

  if not owed.is_empty() {
    doubt = if history.any(entry => entry.may_be_resend) {
      " (a report may be a resend)"
    } else if not history.map(entry => entry.place).is_sorted() {
      " (its reports are numbered out of order)"
    } else if not history.map(entry => entry.sent_at).is_sorted() {
      " (its reports are stamped out of order)"
    } else {
      ""
    }

    return "needs restore {owed.join(", ")}{doubt}"
  }

  if verdict.has_new_activation(history, pairs, expected) { return "" }
  if history.any(entry => codes.is_activation(entry.code, pairs)) {
    return "needs a new activation"
  }

  if history.any(entry => codes.is_restore(entry.code, pairs)) {
    return "restored, but never activated"
  }

  latest = history.last() else return ""
  "sent only other codes, last {latest.code.zero_pad(4)}"
}
