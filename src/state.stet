// The saved evidence: every report that was counted, under the device that it's about.
import server/saved_state
import server/store
import ./attempts { Answer, Attempt, Attempts, Order }
import ./contact_id { Event, Partition }
import ./ids { Account, Code, DeviceId, Sequence, Zone }
import ./intake { Report, Untimely }
import ./numbering
import ./plan { Plan }
import ./repeats { Sighting }
import ./verdict { Entry }

part proofs/filing, proofs/resends, proofs/retests

// This is room for 10,000 devices to be tested a dozen times each.
pub const max_reports = 250_000

type EntryKey = (Account, Zone, Size)

data Panel { reports_counted: Size, furthest_place: Int? = none }

pub type State {
  // The key's last part numbers a panel's reports in the order that they arrived.
  entries: store.Table<(Account, Zone, Size), Entry> = store.Table(),
  panels: store.Table<Account, Panel> = store.Table(),
  sightings: store.Table<(Account, Sequence, Code, Partition, Zone), Sighting> = store.Table(),
  // The event that each sequence number was last given to.
  numbered: store.Table<(Account, Sequence), Event> = store.Table(),
  // The event at each place in a panel's numbering.
  placed: store.Table<(Account, Int), Event> = store.Table(),
  // A device has no row here until its first command.
  attempts: store.Table<(Account, Zone), Attempts> = store.Table(),
}

pub State is store.Tables

pub const database = saved_state.Database<State>.new()

pub fn State.new() -> State { State {} }

pub State is saved_state.Stored {
  fn rules(before: State, after: State, edit tx: saved_state.Tx) {
    is_kept = after.entries.all_old_rows(before.entries, _ => false)
    kept_evidence = tx.keeps_rule("evidence is never changed or removed", is_kept)
    proved require kept_evidence

    if not tx.skips_proof {
      proved require if before.is_valid() { after.is_valid() }
      proved require if before.is_valid() and before.attempts_fit() { after.attempts_fit() }
    }
  }
}

// Each of a panel's entries has a lower number than its next will get, so that one is filed last.
pub spec fn State.is_valid(self) -> Bool {
  every key: EntryKey {
    if @entries.row(key) is not none { key.2 < @counted_from(key.0) }
  }
}

// No attempt begins past the end of its device's history.
pub spec fn State.attempts_fit(self) -> Bool {
  every device: DeviceId {
    every attempt in @attempts_of(device) { attempt.reports_before <= @filed_under(device).size }
  }
}

pub proof fn new_state_is_valid() { claim State {}.is_valid() and State {}.attempts_fit() }

spec fn State.counted_from(self, account: Account) -> Int {
  @panels.row(account)?.reports_counted else 0
}

// The entries that are filed under a device, in the order of their numbers.
pub spec fn State.filed_under(self, device: DeviceId) -> [Entry] {
  opaque
  @rows_under(device).map(row => row.1)
}

spec fn State.rows_under(self, device: DeviceId) -> [(EntryKey, Entry)] {
  opaque
  @entries.entries().filter(row => row.0.0 == device.account and row.0.1 == device.zone)
}

// The entries in one of a device's attempts, which are numbered from 1.
pub spec fn State.filed_in(self, device: DeviceId, number: Int) -> [Entry] {
  filed = @filed_under(device)
  start = @attempts_of(device).get(number - 1)?.reports_before else return []
  end = @attempts_of(device).get(number)?.reports_before else filed.size
  if start <= end <= filed.size { filed[start..end] } else { [] }
}

pub spec fn State.filed_in_current(self, device: DeviceId) -> [Entry] {
  @filed_in(device, @attempts_of(device).size)
}

pub type Outcome = counted | repeat | no_room

pub fn State.file(edit self, report: Report, limit: Size = max_reports) -> Outcome {
  // Only a report that's counted adds to the evidence, and it adds one entry.
  claim if result is not :counted { identical(@entries, old @entries) }
  claim if result is :counted { @entries.size() == old @entries.size() + 1 }

  // That entry has the report's code and time, and comes last in its own device's history. No other
  // device's history changes.
  claim if (old self).is_valid() {
    own = DeviceId { account: report.account, zone: report.event.zone }
    added = Entry {
      code: report.event.code,
      sent_at: report.sent_at,
      may_be_resend: (old self).numbered.row((report.account, report.sequence)) == report.event,
      place: (old self).place_of(report),
    }

    every device: DeviceId {
      if result is :counted and device == own {
        @filed_under(device) == (old self).filed_under(device) + [added]
      } else {
        @filed_under(device) == (old self).filed_under(device)
      }
    }
  }

  // A report neither begins an attempt nor moves the start of one.
  claim identical(@attempts, old @attempts)
  claim if (old self).is_valid() and (old self).attempts_fit() { @attempts_fit() }

  // A report is turned away only at the limit, which is never exceeded.
  claim if old @entries.size() < limit { result is not :no_room } else { result is not :counted }

  Report { account, sequence, event, sent_at } = report
  key = (account, sequence, event.code, event.partition, event.zone)
  reports_counted = @panels.get(account)?.reports_counted else 0
  event_holds_number = @numbered.get((account, sequence)) == event

  if @sightings.get(key) is some(earlier)
      and repeats.is_repeat(earlier, Sighting { sent_at, reports_counted }, event_holds_number) {
    // Remember a renewed timestamp, so that a stray copy of this resend is known too.
    if sent_at > earlier.sent_at { @sightings.put(key, Sighting { ..earlier, sent_at }) }
    return :repeat
  }

  if @is_full(limit) { return :no_room }
  place = @place_of(report)
  furthest_place = max(place, @panels.get(account)?.furthest_place else place)
  entry = Entry { code: event.code, sent_at, may_be_resend: event_holds_number, place }
  @entries.insert((account, event.zone, reports_counted), entry)
  @panels.put(account, Panel { reports_counted: reports_counted + 1, furthest_place })
  @sightings.put(key, Sighting { sent_at, reports_counted: reports_counted + 1 })
  @numbered.put((account, sequence), event)
  @placed.put((account, place), event)
  proof filed_last(old self, self, (account, event.zone, reports_counted), entry)
  :counted
}

// Whether this is the newest copy of a counted report, down to its timestamp. An earlier timestamp
// won't do, since that may be a new event from a panel that has restarted with the wrong time.
pub fn State.is_known_copy(self, sent: Untimely) -> Bool {
  Untimely { account, sequence, event, sent_at } = sent
  @sightings.get((account, sequence, event.code, event.partition, event.zone))?.sent_at == sent_at
}

// Where a report comes in the order that its panel made them.
fn State.place_of(self, report: Report) -> Int {
  furthest = @panels.get(report.account)?.furthest_place else return report.sequence
  place = numbering.place_near(furthest, report.sequence)
  is_taken = @placed.get((report.account, place)) is some(event) and event != report.event
  if is_taken { numbering.after_restart(place) } else { place }
}

pub fn State.report_count(self) -> Size { @entries.size() }

pub fn State.is_full(self, limit: Size = max_reports) -> Bool { @entries.size() >= limit }

// A device's reports, in the order that they arrived.
pub fn State.history(self, device: DeviceId) -> List<Entry> {
  claim result == @filed_under(device)

  rows = @entries.all().under((device.account, device.zone)).to_list()
  proof only_one_listing(self, device, rows)
  rows.map(row => row.1)
}

// Every device that has a report, by account and then by zone.
pub fn State.devices(self) -> List<DeviceId> {
  claim every device: DeviceId { result.has(device) == (@filed_under(device).size > 0) }

  var devices = List<DeviceId>()
  for row in @entries.all() {
    invariant every device in devices { @has_row_for(device) }
    invariant every key: EntryKey {
      if @entries.row(key) is not none and _rest.rows_left().get(key) is none {
        devices.has(DeviceId { account: key.0, zone: key.1 })
      }
    }

    (account, zone, _) = row.key()
    device = DeviceId { account, zone }
    if devices.last() != device { devices.push(device) }
  }

  proof filed_just_if_it_has_a_row(self)
  devices
}

pub fn State.attempts_of(self, device: DeviceId) -> Attempts {
  @attempts.get((device.account, device.zone)) else [Attempt {}]
}

// The reports in a device's current attempt, in the order that they arrived.
pub fn State.current_reports(self, device: DeviceId) -> List<Entry> {
  claim result == @filed_in_current(device)

  made = @attempts_of(device)
  attempts.reports_in(made, made.size - 1, @history(device))
}

pub fn State.carry_out(edit self, order: Order, walk: Plan, limit: Size = max_reports) -> Answer {
  // No command loses a report, or has any say in what's a repeat. A refused one changes nothing.
  claim identical(self, State { ..old self, attempts: @attempts })
  claim if result is :refused(_) { identical(self, old self) }

  // Nor does one affect another device, alter an earlier attempt, or move a report to another.
  claim every other: DeviceId {
    other == order.device or @attempts_of(other) == (old self).attempts_of(other)
  }

  claim every at in 0..(old self).attempts_of(order.device).size - 1 {
    @attempts_of(order.device).get(at) == (old self).attempts_of(order.device).get(at)
  }

  claim every any_device: DeviceId {
    every number: Int {
      @filed_in(any_device, number) == (old self).filed_in(any_device, number)
    }
  }

  claim if (old self).attempts_fit() { @attempts_fit() }

  // A command that's carried out leaves its device silent, so it can't make it pass.
  claim if result is not :refused(_) { @is_silent(order.device, walk) }

  // A retest adds an empty attempt that isn't skipped, and a skip marks the current one.
  claim if result is :began(number) {
    added = @attempts_of(order.device).last()
    number == (old self).attempts_of(order.device).size + 1
      and number == @attempts_of(order.device).size
      and added?.retest_reason == order.reason
      and added?.skip_reason is none
      and @filed_in_current(order.device).size == 0
  }

  claim if result is :skipped {
    @attempts_of(order.device).size == (old self).attempts_of(order.device).size
      and @attempts_of(order.device).last()?.skip_reason == order.reason
  }

  // It gets the first refusal that applies, and is carried out if none does.
  claim if not walk.listed.has(order.device) {
    result is :refused(:not_listed)
  } else if old @entries.size() >= limit {
    result is :refused(:full)
  } else {
    match (order.action, (old self).is_silent(order.device, walk)) {
      (:retest, true) => result is :refused(:nothing_to_retest)
      (:skip, false) => result is :refused(:not_silent)
      (:skip, true) => result is :skipped
      (:retest, false) => if (old self).attempts_of(order.device).size == 99 {
        result is :refused(:too_many_attempts)
      } else {
        result is :began(_)
      }
    }
  }

  Order { action, device, reason } = order
  if not walk.listed.has(device) { return :refused(:not_listed) }
  if @is_full(limit) { return :refused(:full) }

  key = (device.account, device.zone)
  made = @attempts_of(device)
  is_silent = verdict.is_silent(@current_reports(device), walk.codes)
  match action {
    :retest => {
      if is_silent { return :refused(:nothing_to_retest) }
      if made.size == attempts.max_attempts { return :refused(:too_many_attempts) }
      next = Attempt { reports_before: @history(device).size, retest_reason: reason }
      @attempts.put(key, made + [next])
      :began(made.size + 1)
    }
    :skip => {
      if not is_silent { return :refused(:not_silent) }
      current = made.size - 1
      @attempts.put(key, made[..current] + [Attempt { ..made[current], skip_reason: reason }])
      :skipped
    }
  }
}
