// The saved evidence: every report that was counted, under the device that it's about.
import server/saved_state
import server/store
import ./ids { Account, Code, Zone }
import ./intake { Report }

data Entry { code: Code, sent_at: Moment }

pub type State {
  // The key's last part numbers the reports in the order that they arrived.
  entries: store.Table<(Account, Zone, Int), Entry> = store.Table(),
}

pub State is store.Tables

pub const database = saved_state.Database<State>.new()

pub State is saved_state.Stored {
  fn rules(before: State, after: State, edit tx: saved_state.Tx) {
    is_kept = after.entries.all_old_rows(before.entries, _ => false)
    tx.guard_rule("evidence is never changed or removed", is_kept)
  }
}

pub fn State.record(edit self, report: Report) {
  key = (report.account, report.event.zone, @entries.size())
  @entries.insert(key, Entry { code: report.event.code, sent_at: report.sent_at })
}
