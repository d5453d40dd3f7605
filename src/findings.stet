// What was found in one attempt at one device. The table and the record are both made from these.
import time
import ./attempts { Attempt, Reason }
import ./codes { Codes }
import ./ids { Code, DeviceId }
import ./plan { Listing, Plan }
import ./state { State }
import ./verdict { Entry }

// In the order that the table shows them, which puts what needs the inspector's attention first.
pub type Standing = unfinished | silent | unlisted | skipped | passed

pub data Finding {
  device: DeviceId,
  standing: Standing,
  reports: List<Entry>,  // In the order that they arrived.
  label: Str = "",
  expected: Code? = none,  // The device's code, if the list gives it one.
  attempt_number: Size = 1,
  retest_reason: Reason? = none,
  skip_reason: Reason? = none,  // There's one only while the attempt stands as skipped.
}

// This goes with the findings once the data folder is full.
pub const full_warning: Text =
  "FULL: new reports are refused, so a device that passed may be in alarm again"

pub fn of_current_attempt(
  evidence: State,
  device: DeviceId,
  listing: Listing,
  pairs: Codes,
) -> Finding {
  judge(device, listing, evidence.attempts_of(device), evidence.current_reports(device), pairs)
}

pub fn of_every_attempt(
  evidence: State,
  device: DeviceId,
  listing: Listing,
  pairs: Codes,
) -> List<Finding> {
  made = evidence.attempts_of(device)
  history = evidence.history(device)
  List.filled_by(made.size, at => {
    judge(device, listing, made[..at + 1], attempts.reports_in(made, at, history), pairs)
  })
}

// `reports` are those in the last of the attempts `so_far`.
fn judge(
  device: DeviceId,
  listing: Listing,
  so_far: [Attempt],
  take reports: List<Entry>,
  pairs: Codes,
) -> Finding {
  from listing

  attempt = so_far[so_far.size - 1]
  standing: Standing = match verdict.status(reports, pairs, listing.code) {
    :passed => :passed
    :unfinished => :unfinished
    :silent => if attempt.skip_reason is none { :silent } else { :skipped }
  }

  Finding {
    device,
    standing,
    reports,
    label: listing.label,
    expected: listing.code,
    attempt_number: so_far.size,
    retest_reason: attempt.retest_reason,
    skip_reason: if standing is :skipped { attempt.skip_reason } else { none },
  }
}

// A device is unlisted if it isn't on the list, and has sent one of the given codes. With other
// codes, such as for a low battery or an opening, the number needn't be a zone. All of its reports
// are taken as one attempt.
pub fn if_unlisted(evidence: State, device: DeviceId, walk: Plan) -> Finding? {
  if walk.listed.has(device) { return none }
  reports = evidence.history(device)
  if verdict.is_silent(reports, walk.codes) { return none }
  Finding { device, standing: :unlisted, reports }
}

pub fn Finding.activation_count(self, pairs: Codes) -> Size {
  @reports.count(entry => codes.is_activation(entry.code, pairs))
}

pub fn Finding.restore_count(self, pairs: Codes) -> Size {
  @reports.count(entry => codes.is_restore(entry.code, pairs))
}

// A report's timestamp, to the second, as the inspector is shown it.
pub fn time_of(report: Entry?) -> Text? {
  report.map(entry => time.Timestamp.of(entry.sent_at).format_fixed(0))
}
