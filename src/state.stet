// The saved evidence: every report that was counted, under the device that it's about.
import server/saved_state
import server/store
import ./contact_id { Event, Partition }
import ./ids { Account, Code, DeviceId, Sequence, Zone }
import ./intake { Report }
import ./repeats { Sighting }
import ./verdict { Entry }

// This is room for 10,000 devices to be tested a dozen times each.
pub const max_reports = 250_000

data Panel { reports_counted: Size }

pub type State {
  // The key's last part numbers a panel's reports in the order that they arrived.
  entries: store.Table<(Account, Zone, Size), Entry> = store.Table(),
  panels: store.Table<Account, Panel> = store.Table(),
  sightings: store.Table<(Account, Sequence, Code, Partition, Zone), Sighting> = store.Table(),
  // The event that each sequence number was last given to.
  numbered: store.Table<(Account, Sequence), Event> = store.Table(),
}

pub State is store.Tables

pub const database = saved_state.Database<State>.new()

pub fn State.new() -> State { State {} }

pub State is saved_state.Stored {
  fn rules(before: State, after: State, edit tx: saved_state.Tx) {
    is_kept = after.entries.all_old_rows(before.entries, _ => false)
    tx.guard_rule("evidence is never changed or removed", is_kept)
  }
}

pub type Outcome = counted | repeat | no_room

pub fn State.record(edit self, report: Report, limit: Size = max_reports) -> Outcome {
  // Only a report that's counted adds to the evidence, and it adds one entry.
  claim if result is not :counted { identical(@entries, old @entries) }
  claim if result is :counted { @entries.size() == old @entries.size() + 1 }

  Report { account, sequence, event, sent_at } = report
  key = (account, sequence, event.code, event.partition, event.zone)
  reports_counted = @panels.get(account)?.reports_counted else 0
  is_number_reused = @numbered.get((account, sequence)) != event

  if @sightings.get(key) is some(earlier)
      and repeats.is_repeat(earlier, Sighting { sent_at, reports_counted }, is_number_reused) {
    // Remember a renewed timestamp, so that a stray copy of this resend is known too.
    if sent_at > earlier.sent_at { @sightings.put(key, Sighting { ..earlier, sent_at }) }
    return :repeat
  }

  if @entries.size() >= limit { return :no_room }
  @entries.insert((account, event.zone, reports_counted), Entry { code: event.code, sent_at })
  @panels.put(account, Panel { reports_counted: reports_counted + 1 })
  @sightings.put(key, Sighting { sent_at, reports_counted: reports_counted + 1 })
  @numbered.put((account, sequence), event)
  :counted
}

// Nothing calls this. It's here for its claim: a report that has just been counted is a repeat
// if it comes again, whatever its new timestamp.
pub fn resend_is_a_repeat(edit state: State, first: Report, resend: Report) -> Bool {
  require first.account == resend.account and first.sequence == resend.sequence
  require first.event == resend.event
  claim result

  state.record(first) is not :counted or state.record(resend) is :repeat
}

pub fn State.report_count(self) -> Size { @entries.size() }

// A device's reports, in the order that they arrived.
pub fn State.history(self, device: DeviceId) -> List<Entry> {
  @entries.all().under((device.account, device.zone)).values()
}

// Every device that has a report, by account and then by zone.
pub fn State.devices(self) -> List<DeviceId> {
  var devices = List<DeviceId>()
  for row in @entries.all() {
    (account, zone, _) = row.key()
    device = DeviceId { account, zone }
    if devices.last() != device { devices.push(device) }
  }

  devices
}
