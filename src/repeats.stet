// Tells a resend from a new event. Two reports can be the same only if their account, sequence
// number and event all match. Even then they may not be, since a panel uses its numbers again after
// 9999 or a restart. Nor does a different timestamp settle it, as a panel may renew it to resend.
// A match that's too late to be called a repeat is counted, but marked (`Entry.may_be_resend`).

// How long a panel that has gone on to other reports may still resend an earlier one.
const resend_window = 5m

// After this many other reports, the sequence numbers may have come round again.
const half_cycle = 5_000

pub data Sighting {
  sent_at: Moment,
  reports_counted: Size,  // How many of the panel's reports had been counted by then.
}

// `earlier` is the newest of the reports that match `current`. `event_holds_number` says that
// theirs is the last event to which the panel gave that sequence number.
pub fn is_repeat(earlier: Sighting, current: Sighting, event_holds_number: Bool) -> Bool {
  // An exact copy is a repeat, however late it comes.
  claim if current.sent_at == earlier.sent_at { result }

  reports_between = current.reports_counted - earlier.reports_counted

  // A copy that was held up on the way.
  if current.sent_at <= earlier.sent_at { return true }

  // The panel is still waiting for its acknowledgment, which may take as long as an outage does.
  if reports_between == 0 { return true }

  // The panel has finished with the earlier report. It has restarted, or never changes its number.
  if not event_holds_number { return false }

  current.sent_at - earlier.sent_at <= resend_window and reports_between < half_cycle
}
