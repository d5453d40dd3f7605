// The saved evidence: every report that was counted, under the device that it's about.
import server/saved_state
import server/store
import ./ids { Account, Code, DeviceId, Zone }

pub data Report { device: DeviceId, code: Code }

data Entry { code: Code }

pub type State {
  // The key's last part numbers the reports in the order that they arrived.
  entries: store.Table<(Account, Zone, Int), Entry> = store.Table(),
}

pub State is store.Tables

pub const database = saved_state.Database<State>.new()

pub State is saved_state.Stored {
  fn rules(before: State, after: State, edit tx: saved_state.Tx) {
    is_kept = after.entries.all_old_rows(before.entries, _ => false)
    tx.guard_rule("evidence is never changed or removed", is_kept)
  }
}

pub fn State.record(edit self, report: Report) {
  key = (report.device.account, report.device.zone, @entries.size())
  @entries.insert(key, Entry { code: report.code })
}
