// Reads the table of results back from its text, as an inspector would: each cell by its heading.

pub data ShownRow {
  status: Text,
  account: Text,
  zone: Text,
  label: Text,
  activations: Text,
  restores: Text,
  last_heard: Text,
  note: Text,
}

// Every cell, with a | between them.
pub fn ShownRow.whole(self) -> Text {
  "{@status}|{@account}|{@zone}|{@label}|{@activations}|{@restores}|{@last_heard}|{@note}"
}

// The status, the two counts and any note, as in "passed 1 1 attempt 2".
pub fn ShownRow.brief(self) -> Text { "{@status} {@activations} {@restores} {@note}".trim_end() }

pub fn rows_in(results: Str) -> List<ShownRow> {
  (_summary, some(grid)) = results.cut_text("\n\n") else panic("a blank line follows the summary")
  (headings, some(body)) = grid.cut('\n') else panic("the headings have a line of their own")
  body.lines().map(line => ShownRow {
    status: cell_under("STATUS", headings, line),
    account: cell_under("ACCOUNT", headings, line),
    zone: cell_under("ZONE", headings, line),
    label: cell_under("LABEL", headings, line),
    activations: cell_under("ACTIVATIONS", headings, line),
    restores: cell_under("RESTORES", headings, line),
    last_heard: cell_under("LAST HEARD", headings, line),
    note: cell_under("NOTE", headings, line),
  })
}

pub fn row_in(results: Str, zone: Int, account: Str = "1234") -> ShownRow {
  rows_in(results).first_where(row => row.account == account and row.zone == zone.zero_pad(3))
    else panic("that device has a row")
}

// A cell runs from the start of its heading to the start of the next, if there is one.
fn cell_under(heading: Str, headings: Str, line: Str) -> Text {
  require line.is_ascii()  // Each byte is taken to be one column wide.

  (before, some(after)) = headings.cut_text(heading) else panic("the table has that heading")
  padded = line.pad_end(headings.size)  // A line stops after its last cell that isn't empty.
  end = if after == "" { padded.size } else { headings.size - after.trim_start().size }
  padded[before.size..end].trim_end()
}
