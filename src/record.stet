// The record that the inspector files: every attempt at every device, as CSV.
import csv
import ./attempts { Attempt }
import ./codes { Codes }
import ./ids { DeviceId }
import ./plan { Plan }
import ./results { Standing }
import ./state { State }
import ./verdict { Entry }

const headings: List<Text> = [
  "account", "zone", "label", "attempt", "status", "activations", "restores", "first_activation",
  "last_restore", "retest_reason", "skip_reason",
]

data Row {
  device: DeviceId,
  label: Str = "",
  number: Size = 1,
  attempt: Attempt = Attempt {},
  standing: Standing,
  reports: [Entry],
}

pub fn format(evidence: State, walk: Plan) -> Text {
  var out = csv.Writer.for_programs(',', line_ending: :lf)
  out.write_row(headings)
  for device, listing in walk.listed {
    made = evidence.attempts_of(device)
    history = evidence.history(device)
    for at, attempt in made {
      reports = attempts.reports_in(made, at, history)
      standing = results.standing_of(attempt, reports, walk.codes, listing.code)
      row = Row { device, label: listing.label, number: at + 1, attempt, standing, reports }
      out.write_row(row.cells(walk.codes))
    }
  }

  for device in evidence.devices() {
    if walk.listed.has(device) { continue }
    reports = evidence.history(device)
    if verdict.status(reports, walk.codes) is :silent { continue }
    out.write_row(Row { device, standing: :unlisted, reports }.cells(walk.codes))
  }

  if evidence.report_count() >= state.max_reports {
    out.write_row(headings.map(heading => if heading == "label" {
      results.full_warning
    } else {
      ""
    }))
  }

  out.take_text()
}

fn Row.cells(self, pairs: Codes) -> List<Text> {
  activations = @reports.filter(entry => codes.is_activation(entry.code, pairs))
  restores = @reports.filter(entry => codes.is_restore(entry.code, pairs))
  [
    @device.account,
    @device.zone.zero_pad(3),
    @label,
    "{@number}",
    @standing.name,
    "{activations.size}",
    "{restores.size}",
    time_of(activations.first()),
    time_of(restores.last()),
    @attempt.retest_reason else "",
    if @standing is :skipped and @attempt.skip_reason is some(reason) { reason } else { "" },
  ]
}

fn time_of(report: Entry?) -> Text {
  if report is some(entry) { results.to_the_second(entry.sent_at) } else { "" }
}
