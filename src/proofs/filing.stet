// Lemmas that tie the table of entries to what's filed under each device.
part of state

// Whether `rows` has all of a device's rows and no others, in the order of their numbers.
spec fn State.is_listing(self, device: DeviceId, rows: [(EntryKey, Entry)]) -> Bool {
  (every j in 0..rows.size {
    every i in 0..j { rows[i].0.2 < rows[j].0.2 }
  })
    and (every row in rows {
      row.0.0 == device.account and row.0.1 == device.zone and @entries.row(row.0) == row.1
    })
    and every number: Size {
      if @entries.row((device.account, device.zone, number)) is not none {
        any row in rows { row.0.2 == number }
      }
    }
}

proof fn rows_are_a_listing(state: State, device: DeviceId) {
  claim state.is_listing(device, state.rows_under(device))
}

proof fn only_one_listing(state: State, device: DeviceId, rows: [(EntryKey, Entry)]) {
  require state.is_listing(device, rows)
  claim rows == state.rows_under(device)

  rows_are_a_listing(state, device)

  // Both lists have the same rows, and both are in order.
  same_members_sorted(rows, state.rows_under(device), (a, b) => a.0.2 < b.0.2)
}

proof fn filed_last(earlier: State, later: State, key: EntryKey, entry: Entry) {
  require later.entries.differs_only_at(earlier.entries, key), later.entries.row(key) == entry
  claim if earlier.is_valid() and key.2 == earlier.counted_from(key.0) {
    every device: DeviceId {
      later.filed_under(device)
        == if device.account == key.0 and device.zone == key.1 {
          earlier.filed_under(device) + [entry]
        } else {
          earlier.filed_under(device)
        }
    }
  } by {
    prove every device: DeviceId {
      later.rows_under(device)
        == if device.account == key.0 and device.zone == key.1 {
          earlier.rows_under(device) + [(key, entry)]
        } else {
          earlier.rows_under(device)
        }
    } by {
      rows_are_a_listing(earlier, device)

      // The old rows and then the new one are a listing, and there's only one.
      if device.account == key.0 and device.zone == key.1 {
        only_one_listing(later, device, earlier.rows_under(device) + [(key, entry)])
      }
    }
  }
}

spec fn State.has_row_for(self, device: DeviceId) -> Bool {
  any number: Size {
    @entries.row((device.account, device.zone, number)) is not none
  }
}

proof fn filed_just_if_it_has_a_row(state: State) {
  claim every device: DeviceId {
    (state.filed_under(device).size > 0) == state.has_row_for(device)
  }
}
