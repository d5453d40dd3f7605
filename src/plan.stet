// What the inspector is testing: the list of devices, and the codes to expect from them.
import csv
import unicode
import ./codes { Codes }
import ./ids { Account, Code, DeviceId, Zone }

pub data Plan {
  listed: Map<DeviceId, Listing>,  // In the list's order.
  codes: Codes,
}

// What the list says about a device.
pub data Listing {
  label: Text = "",
  code: Code? = none,  // The activation that it should send. With none, any given one will do.
}

// An account as the list may write it, in either case.
data AccountCell { value: Account }

AccountCell is Shown {
  fn text(self) -> Text { @value }
}

AccountCell is FromText {
  misfit = "must be 3 to 16 hexadecimal digits"

  fn read(text: Str) -> AccountCell? { AccountCell { value: try ids.parse_account(text) } }
}

// With no headings, as in `decode_cells`, the cells fill these fields in order.
data ListRow { account: AccountCell, zone: Zone, label: Text = "", code: Text = "" }
ListRow is csv.Csv

const field_names = csv.column_names<ListRow>()
const row_options = csv.RecordOptions { allow_missing: ["label", "code"], trim_cells: true }

pub type BadList =
  | empty
  | line_break(line: Size)
  | heading_twice(Text)
  | listed_twice(DeviceId)
  | bad_code(DeviceId)

pub BadList is Shown {
  fn text(self) -> LogLine {
    match self {
      :empty => "it has no devices"
      :line_break(line) => "the row on line {line} has a line break inside a cell (a ditto mark?)"
      :heading_twice(heading) => "two columns have the heading {heading}"
      :listed_twice(device) => "account {device.account} zone {device.zone} is listed twice"
      :bad_code(device) =>
        "account {device.account} zone {device.zone} has a code that isn't an activation in --codes"
    }
  }
}

// `list` is CSV with the columns account and zone, and perhaps label and code.
pub fn parse(list: Str, pairs: Codes) -> Plan {
  refuse_line_breaks(list)
  var listed = Map<DeviceId, Listing>()
  for row in decode_rows(respell_headings(list)) {
    device = row.device()
    if listed.has(device) { fail BadList.listed_twice(device) }
    listed[device] = Listing { label: row.label, code: row.expected_code(pairs) }
  }

  if listed.is_empty() { fail BadList.empty }
  Plan { listed, codes: pairs }
}

// A cell that runs past the end of its line would swallow the devices on the lines that it covers.
// That's valid CSV, and may be in a column that the decoder skips, so it needs a scan of its own.
fn refuse_line_breaks(list: Str) {
  var rows = csv.reader(list, ',')
  loop {
    has_row = rows.next() catch e {
      // A quote that's left open may only cause an error at the next quote, many lines on.
      if e.line > rows.line { fail BadList.line_break(rows.line) }
      fail e
    }

    if not has_row { return }
    if rows.row.any(cell => cell.has('\n') or cell.has('\r')) { fail BadList.line_break(rows.line) }
  }
}

// The headings of the columns that `parse` ignores, apart from any that are blank.
pub fn ignored_columns(list: Str) -> List<Text> {
  read_header(list).headings.filter(heading => heading != "" and field_for(heading) is none)
}

data Header { row_number: Size, headings: List<Text> }

fn read_header(list: Str) -> Header {
  var rows = csv.reader(list, ',')
  if not rows.next() { return Header { row_number: 1, headings: [] } }
  Header { row_number: rows.row_number, headings: rows.row.map(cell => copy unicode.trim(cell)) }
}

// The field of ListRow that a heading names, in any case.
fn field_for(heading: Str) -> Text? {
  name = heading.lower_ascii()
  if field_names.has(name) { name } else { none }
}

// The decoder needs each heading spelled just as its field is. `csv.Reader.rename_columns` won't
// do, since that reader refuses ignored columns that share a heading. So this changes the text, and
// leaves each row on its own line for the decoder's errors to name.
fn respell_headings(list: Str) -> Text {
  header = read_header(list)
  var found = Set<Text>(), changes = List<csv.Change>()
  for column, heading in header.headings {
    field = field_for(heading) else continue
    if not found.add(field) { fail BadList.heading_twice(field) }
    changes.push(:set(header.row_number, column, field))
  }

  csv.with_changes(list, csv.Writer.for_programs(','), changes)
}

fn decode_rows(list: Str) -> List<ListRow> {
  options = csv.Options {
    header_rules: csv.HeaderRules { duplicate_names: :first },  // Ignored columns may share one.
    max_row_bytes: Size.max_items(),
  }

  csv.decode_with<ListRow>(list, options, records: row_options)
}

fn ListRow.device(self) -> DeviceId { DeviceId { account: @account.value, zone: @zone } }

fn ListRow.expected_code(self, pairs: Codes) -> Code? {
  if @code == "" { return none }
  if ids.parse_code(@code) is some(code) and codes.is_activation(code, pairs) { return code }
  fail BadList.bad_code(@device())
}

// A command can name a device however the list can. Only the decoder knows all the ways to write a
// zone, such as 0003, +3, 3.0 and 1e+2, so the two words are given to it as the cells of one row.
pub fn parse_device(account: Str, zone: Str) -> DeviceId? {
  decode_cells([account, zone]).device() catch _ { none }
}

fn decode_cells(cells: [Text]) -> ListRow {
  var line = ""
  csv.add_exact_row(edit line, cells, ',')
  var row = csv.reader(line, ',')
  _ = row.next()
  row.decode<ListRow>(row_options)
}
