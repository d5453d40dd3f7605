// What becomes of a report that comes after any run of others. Nothing calls these functions. Each
// records the reports in turn, and is here for its claims.
part of state

// A panel sends `first`, and it's counted. Then any `others` come, from any panels, and then
// `resend`.
pub fn outcome_of_resend(
  edit state: State,
  first: Report,
  others: [Report],
  resend: Report,
) -> Outcome? {
  proved require matches(first, resend)

  // A copy with the same timestamp is a repeat, whatever came between.
  claim if result is some(outcome) and resend.sent_at <= first.sent_at { outcome is :repeat }

  // With a new timestamp, it's a repeat however late it is, if its panel has sent nothing else.
  claim if result is some(outcome) and has_only_resent(first, others) { outcome is :repeat }

  // If the panel has sent other reports, it's still a repeat for five minutes.
  claim if result is some(outcome)
      and resend.sent_at - first.sent_at <= 5m
      and not has_reused_number(first, others)
      and others.count(other => other.account == first.account) < 5_000 {
    outcome is :repeat
  }

  // Any later, and it may be counted. But it's marked, so that it can't clear an alarm that's new.
  claim if (old state).is_valid()
      and result is some(:counted)
      and not has_reused_number(first, others) {
    state.last_filed_with(resend)?.may_be_resend == true
  }

  if state.record(first) is not :counted { return none }
  for at, other in others {
    invariant if (old state).is_valid() { state.is_valid() }
    invariant state.sighting_of(first) is some(seen) and seen.sent_at >= first.sent_at
    invariant state.counted_since(first)
      <= others[..at].count(done => done.account == first.account)
    invariant if has_only_resent(first, others) { state.counted_since(first) == 0 }
    invariant has_reused_number(first, others)
      or state.numbered.row((first.account, first.sequence)) == first.event

    _ = state.record(other)
  }

  state.record(resend)
}

// A new data folder gets any `earlier` reports, and then `report`.
pub fn outcome_after(earlier: [Report], report: Report) -> (Outcome, State) {
  // A report is never dropped as a repeat unless one with its account, number and event has come.
  claim if result.0 is :repeat {
    any other in earlier { matches(other, report) }
  }

  // Nor is it marked as a possible resend.
  claim if result.0 is :counted and result.1.last_filed_with(report)?.may_be_resend != false {
    any other in earlier { matches(other, report) }
  }

  var state = State {}
  for at, other in earlier {
    invariant state.is_valid()
    invariant state.numbered.row((report.account, report.sequence)) != report.event
      or any done in earlier[..at] { matches(done, report) }
    invariant state.sighting_of(report) is none
      or any done in earlier[..at] { matches(done, report) }

    _ = state.record(other)
  }

  outcome = state.record(report)
  (outcome, state)
}

spec fn matches(a: Report, b: Report) -> Bool {
  a.account == b.account and a.sequence == b.sequence and a.event == b.event
}

spec fn has_only_resent(first: Report, others: [Report]) -> Bool {
  every other in others { other.account != first.account or matches(first, other) }
}

spec fn has_reused_number(first: Report, others: [Report]) -> Bool {
  any other in others {
    other.account == first.account
      and other.sequence == first.sequence
      and other.event != first.event
  }
}

spec fn State.sighting_of(self, report: Report) -> Sighting? {
  event = report.event
  @sightings.row((report.account, report.sequence, event.code, event.partition, event.zone))
}

spec fn State.last_filed_with(self, report: Report) -> Entry? {
  @filed_under(DeviceId { account: report.account, zone: report.event.zone }).last()
}

spec fn State.counted_since(self, report: Report) -> Int {
  @counted_from(report.account) - (@sighting_of(report)?.reports_counted else 0)
}
