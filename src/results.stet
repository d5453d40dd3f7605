// The table that shows the inspector where each device stands.
import unicode
import ./codes { Codes }
import ./findings { Finding, Standing }
import ./ids { DeviceId }
import ./notes
import ./plan { Plan }
import ./state { State }
import ./verdict

type Row { device: DeviceId, standing: Standing, cells: List<Text> }
  // What the inspector reads is this device's account and zone, and this standing.
  claim @cells.size == headings.size and @cells[0] == @standing.name
  claim @cells[1] == @device.account and @cells[2] == @device.zone.zero_pad(3)

const headings: List<Text> = [
  "STATUS", "ACCOUNT", "ZONE", "LABEL", "ACTIVATIONS", "RESTORES", "LAST HEARD", "NOTE",
]

pub fn format(evidence: State, walk: Plan) -> Text {
  // The table has the rows of `make_rows`, and no others.
  claim unicode.format_table called
  claim before unicode.format_table(shown, _) {
    shown == [headings] + make_rows(evidence, walk).map(row => row.cells)
  }

  rows = make_rows(evidence, walk)
  skipped = count(rows, :skipped)
  summary = "{count(rows, :passed)} of {walk.listed.size} passed, "
    + "{count(rows, :unfinished)} unfinished, {count(rows, :silent)} silent, "
    + "{count(rows, :unlisted)} unlisted"
    + if skipped > 0 { ", {skipped} skipped" } else { "" }
  var lines: List<List<Text>> = [headings]
  lines.append(rows.map(row => row.cells))
  warning = if evidence.is_full() { "{findings.full_warning}\n" } else { "" }
  "{summary}\n{warning}\n{unicode.format_table(lines, [])}"
}

fn count(rows: [Row], standing: Standing) -> Size { rows.count(row => row.standing == standing) }

fn make_rows(evidence: State, walk: Plan) -> List<Row> {
  // Every listed device has a row, and so does any other that has activated or restored.
  claim every device, _ in walk.listed { has_row(result, device) }
  claim every device: DeviceId {
    verdict.is_silent(evidence.history(device), walk.codes) or has_row(result, device)
  }

  // A row gives the verdict on its own device's current attempt, and only a listed device can pass.
  claim every row in result { is_right(row, evidence, walk) }

  // A device with a code is never shown as passed on other codes alone, or on a possible resend.
  claim every row in result {
    if row.standing is :passed and walk.listed.get(row.device)?.code is some(code) {
      any entry in evidence.filed_in_current(row.device) {
        entry.code == code and not entry.may_be_resend
      }
    }
  }

  var rows = List<Row>()
  for device, listing in walk.listed {
    invariant every row in rows { is_right(row, evidence, walk) }

    invariant every listed, _ in walk.listed { _rest.has(listed) or has_row(rows, listed) }

    finding = findings.of_current_attempt(evidence, device, listing, walk.codes)
    rows.push(make_row(finding, walk.codes))
  }

  heard = evidence.devices()
  for at, device in heard {
    invariant every row in rows { is_right(row, evidence, walk) }

    invariant every listed, _ in walk.listed { has_row(rows, listed) }
    invariant every done in heard[..at] {
      verdict.is_silent(evidence.history(done), walk.codes) or has_row(rows, done)
    }

    finding = findings.if_unlisted(evidence, device, walk) else continue
    rows.push(make_row(finding, walk.codes))
  }

  rows.sorted_by(row => Int(row.standing))
}

spec fn has_row(rows: [Row], device: DeviceId) -> Bool {
  any row in rows { row.device == device }
}

spec fn is_right(row: Row, evidence: State, walk: Plan) -> Bool {
  is_listed = walk.listed.has(row.device)
  reports = if is_listed {
    evidence.current_reports(row.device)
  } else {
    evidence.history(row.device)
  }

  status = verdict.status(reports, walk.codes, walk.listed.get(row.device)?.code)
  is_marked = evidence.attempts_of(row.device).last()?.skip_reason is not none
  match row.standing {
    :passed => is_listed and status is :passed
    :unfinished => is_listed and status is :unfinished
    :silent => is_listed and status is :silent and not is_marked
    :skipped => is_listed and status is :silent and is_marked
    :unlisted => not is_listed and status is not :silent
  }
}

fn make_row(finding: Finding, pairs: Codes) -> Row {
  claim result.device == finding.device and result.standing == finding.standing

  cells: List<Text> = [
    finding.standing.name,
    finding.device.account,
    finding.device.zone.zero_pad(3),
    finding.label,
    "{finding.activation_count(pairs)}",
    "{finding.restore_count(pairs)}",
    findings.time_of(finding.reports.last()) else "-",
    notes.note_on(finding, pairs),
  ]
  Row { device: finding.device, standing: finding.standing, cells }
}
