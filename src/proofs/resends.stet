// What becomes of a report that comes after any run of others. Nothing calls these functions. Each
// files the reports in turn, and is here for its claims.
part of state

// A panel sends `first`, and it's counted. Then any `others` come, from any panels, and then
// `resend`.
pub fn outcome_of_resend(
  edit state: State,
  first: Report,
  others: [Report],
  resend: Report,
) -> Outcome? {
  proved require matches(first, resend)

  // A copy with the same timestamp is a repeat, whatever came between.
  claim if result is some(outcome) and resend.sent_at <= first.sent_at { outcome is :repeat }

  // With a new timestamp, it's a repeat however late it is, if its panel has sent nothing else.
  claim if result is some(outcome) and has_only_resent(first, others) { outcome is :repeat }

  // If the panel has sent other reports, it's still a repeat for five minutes.
  claim if result is some(outcome)
      and resend.sent_at - first.sent_at <= 5m
      and not has_reused_number(first, others)
      and others.count(other => other.account == first.account) < 5_000 {
    outcome is :repeat
  }

  // Any later, and it may be counted. But it's marked, so that it can't clear an alarm that's new.
  claim if (old state).is_valid()
      and result is some(:counted)
      and not has_reused_number(first, others) {
    state.last_filed_with(resend)?.may_be_resend == true
  }

  if state.file(first) is not :counted { return none }
  for at, other in others {
    invariant if (old state).is_valid() { state.is_valid() }
    invariant state.sighting_of(first) is some(seen) and seen.sent_at >= first.sent_at
    invariant state.counted_since(first)
      <= others[..at].count(done => done.account == first.account)
    invariant if has_only_resent(first, others) { state.counted_since(first) == 0 }
    invariant has_reused_number(first, others)
      or state.numbered.row((first.account, first.sequence)) == first.event

    _ = state.file(other)
  }

  state.file(resend)
}

// A new data folder gets any `earlier` reports, and then `report`.
pub fn outcome_after(earlier: [Report], report: Report) -> (Outcome, State) {
  // A report is never dropped as a repeat unless one with its account, number and event has come.
  claim if result.0 is :repeat {
    any other in earlier { matches(other, report) }
  }

  // Nor is it marked as a possible resend.
  claim if result.0 is :counted and result.1.last_filed_with(report)?.may_be_resend != false {
    any other in earlier { matches(other, report) }
  }

  var state = State {}
  for at, other in earlier {
    invariant state.is_valid()
    invariant state.numbered.row((report.account, report.sequence)) != report.event
      or any done in earlier[..at] { matches(done, report) }
    invariant state.sighting_of(report) is none
      or any done in earlier[..at] { matches(done, report) }

    _ = state.file(other)
  }

  outcome = state.file(report)
  (outcome, state)
}

// A new data folder gets any `earlier` reports, and then `report` comes outside the tolerance.
pub fn is_known_after(earlier: [Report], report: Report) -> (Bool, State) {
  // Until the folder is full, it's acknowledged exactly when it's the newest copy that has come.
  claim if result.1.report_count() < max_reports {
    result.0 == is_newest_time(report.sent_at, report, earlier)
  }

  var state = State {}
  for at, other in earlier {
    invariant if state.report_count() < max_reports {
      match state.sighting_of(report) {
        none => every done in earlier[..at] { not matches(done, report) }
        some(seen) => is_newest_time(seen.sent_at, report, earlier[..at])
      }
    }

    _ = state.file(other)
  }

  Report { account, sequence, event, sent_at } = report
  is_known = state.is_known_copy(Untimely { account, sequence, event, sent_at })
  (is_known, state)
}

// Whether some copy of `report` in `reports` has this time, and none has a later one.
spec fn is_newest_time(time: Moment, report: Report, reports: [Report]) -> Bool {
  (any other in reports { matches(other, report) and other.sent_at == time })
    and every other in reports { not matches(other, report) or other.sent_at <= time }
}

spec fn matches(a: Report, b: Report) -> Bool {
  a.account == b.account and a.sequence == b.sequence and a.event == b.event
}

spec fn has_only_resent(first: Report, others: [Report]) -> Bool {
  every other in others { other.account != first.account or matches(first, other) }
}

spec fn has_reused_number(first: Report, others: [Report]) -> Bool {
  any other in others {
    other.account == first.account
      and other.sequence == first.sequence
      and other.event != first.event
  }
}

spec fn State.sighting_of(self, report: Report) -> Sighting? {
  event = report.event
  @sightings.row((report.account, report.sequence, event.code, event.partition, event.zone))
}

spec fn State.last_filed_with(self, report: Report) -> Entry? {
  @filed_under(DeviceId { account: report.account, zone: report.event.zone }).last()
}

spec fn State.counted_since(self, report: Report) -> Int {
  @counted_from(report.account) - (@sighting_of(report)?.reports_counted else 0)
}
