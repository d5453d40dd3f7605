// What becomes of the reports that come after a retest. Nothing calls these functions, which are
// here for their claims.
part of state

// A report comes, whatever reports and commands came before.
pub fn outcome_in_attempt(edit state: State, report: Report) -> Outcome {
  proved require state.is_valid(), state.attempts_fit()

  // If it's counted, it goes last in its own device's current attempt. No other attempt changes.
  claim every device: DeviceId {
    every number in 1..=state.attempts_of(device).size {
      filed = state.filed_in(device, number)
      if result is :counted
          and is_about(report, device)
          and number == state.attempts_of(device).size {
        state.last_filed_with(report) is some(entry)
          and filed == (old state).filed_in(device, number) + [entry]
      } else {
        filed == (old state).filed_in(device, number)
      }
    }
  }

  state.file(report)
}

// A device is retested, and then any `later` reports come, from any panels.
pub fn status_after_retest(
  edit state: State,
  order: Order,
  walk: Plan,
  later: [Report],
) -> verdict.Status? {
  proved require state.is_valid()

  // Whatever was counted before, it passes only if it sends both an activation and its restore.
  // If it has a code, that's the activation.
  claim if result is some(:passed) {
    code = walk.listed.get(order.device)?.code
    any pair in walk.codes {
      (code is none or code == pair.activation)
        and has_sent(later, order.device, pair.activation)
        and has_sent(later, order.device, pair.restore)
    }
  }

  // Resends of what was counted before never pass it, however many there are and however late.
  claim if (old state).are_all_resends(later) { result is not some(:passed) }

  spec resends_only = state.are_all_resends(later)
  if state.carry_out(order, walk) is not :began(_) { return none }
  spec retested = state
  spec start = state.filed_under(order.device).size
  for report in later {
    invariant state.is_valid() and identical(state.attempts, retested.attempts)
    invariant start <= state.filed_under(order.device).size
    invariant if resends_only { state.are_all_resends(later) }
    invariant every entry in state.filed_under(order.device)[start..] {
      has_sent(later, order.device, entry.code) and (entry.may_be_resend or not resends_only)
    }

    _ = state.file(report)
  }

  expected = walk.listed.get(order.device)?.code
  verdict.status(state.current_reports(order.device), walk.codes, expected)
}

// Whether a device's current attempt has none of the given codes.
spec fn State.is_silent(self, device: DeviceId, walk: Plan) -> Bool {
  every entry in @filed_in_current(device) {
    every pair in walk.codes { entry.code != pair.activation and entry.code != pair.restore }
  }
}

// Whether each has the event that was last counted under its number.
spec fn State.are_all_resends(self, reports: [Report]) -> Bool {
  every report in reports {
    @numbered.row((report.account, report.sequence)) == report.event
  }
}

spec fn has_sent(reports: [Report], device: DeviceId, code: Code) -> Bool {
  any report in reports { is_about(report, device) and report.event.code == code }
}

spec fn is_about(report: Report, device: DeviceId) -> Bool {
  report.account == device.account and report.event.zone == device.zone
}
