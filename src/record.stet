// The record that the inspector hands in: every attempt at every device, as CSV.
import csv
import ./codes { Codes }
import ./findings { Finding }
import ./plan { Plan }
import ./state { State }

const headings: List<Text> = [
  "account", "zone", "label", "attempt", "status", "activations", "restores", "first_activation",
  "last_restore", "retest_reason", "skip_reason",
]

pub fn format(evidence: State, walk: Plan) -> Text {
  var out = csv.Writer.for_programs(',', line_ending: :lf)
  out.write_row(headings)
  for device, listing in walk.listed {
    for finding in findings.of_every_attempt(evidence, device, listing, walk.codes) {
      out.write_row(make_row(finding, walk.codes))
    }
  }

  for device in evidence.devices() {
    finding = findings.if_unlisted(evidence, device, walk) else continue
    out.write_row(make_row(finding, walk.codes))
  }

  if evidence.is_full() { out.write_row(warning_row()) }
  out.take_text()
}

fn make_row(finding: Finding, pairs: Codes) -> List<Text> {
  first_activation = finding.reports.first_where(entry => codes.is_activation(entry.code, pairs))
  last_restore = finding.reports.last_where(entry => codes.is_restore(entry.code, pairs))
  [
    finding.device.account,
    finding.device.zone.zero_pad(3),
    finding.label,
    "{finding.attempt_number}",
    finding.standing.name,
    "{finding.activation_count(pairs)}",
    "{finding.restore_count(pairs)}",
    findings.time_of(first_activation) else "",
    findings.time_of(last_restore) else "",
    finding.retest_reason else "",
    finding.skip_reason else "",
  ]
}

// CSV has no place for a remark, so the warning is a row as wide as the others. It goes under
// `label`, which holds free text, and the row has no account or zone to be taken for a device's.
fn warning_row() -> List<Text> {
  headings.map(heading => if heading == "label" { findings.full_warning } else { "" })
}
