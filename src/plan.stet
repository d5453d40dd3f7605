// What the inspector is testing: the list of devices, and the codes to expect from them.
import csv
import unicode
import ./codes { Codes }
import ./ids { Code, DeviceId, Zone }

pub data Plan {
  listed: Map<DeviceId, Listing>,  // In the list's order.
  codes: Codes,
  ignored_columns: List<Text>,  // Their headings, apart from any that are blank.
}

// What the list says about a device.
pub data Listing {
  label: Text = "",
  code: Code? = none,  // The activation that it should send. With none, any given one will do.
}

type AccountCell = Text where ids.is_hex(it, 3, 16), "must be 3 to 16 hexadecimal digits"

data ListRow { account: AccountCell, zone: Zone, label: Text = "", code: Text = "" }
ListRow is csv.Csv

pub type BadList =
  | empty
  | line_break(line: Size)
  | heading_twice(Text)
  | listed_twice(DeviceId)
  | bad_code(DeviceId)

pub BadList is Shown {
  fn text(self) -> LogLine {
    match self {
      :empty => "it has no devices"
      :line_break(line) => "the row on line {line} has a line break inside a cell (a ditto mark?)"
      :heading_twice(heading) => "two columns have the heading {heading}"
      :listed_twice(device) => "account {device.account} zone {device.zone} is listed twice"
      :bad_code(device) =>
        "account {device.account} zone {device.zone} has a code that isn't an activation in --codes"
    }
  }
}

// `list` is CSV with the columns account and zone, and perhaps label and code.
pub fn parse(list: Str, pairs: Codes) -> Plan {
  refuse_line_breaks(list)
  (respelled, ignored_columns) = read_headings(list)
  var listed = Map<DeviceId, Listing>()
  for row in parse_rows(respelled) {
    device = row.device()
    if listed.has(device) { fail BadList.listed_twice(device) }
    listed[device] = Listing { label: row.label, code: row.expected_code(pairs) }
  }

  if listed.is_empty() { fail BadList.empty }
  Plan { listed, codes: pairs, ignored_columns }
}

// A cell that runs past the end of its line would swallow the devices on the lines that it covers.
fn refuse_line_breaks(list: Str) {
  var rows = csv.reader(list, ',')
  loop {
    has_row = rows.next() catch e {
      // A quote that's left open may only cause an error at the next quote, many lines on.
      if e.line > rows.line { fail BadList.line_break(rows.line) }
      fail e
    }

    if not has_row { return }
    if rows.row.any(cell => cell.has('\n') or cell.has('\r')) { fail BadList.line_break(rows.line) }
  }
}

// Returns the list with ListRow's headings spelled as its fields are, and the other headings.
fn read_headings(list: Str) -> (Text, List<Text>) {
  var header = csv.reader(list, ',')
  if not header.next() { return (list, []) }

  fields = csv.column_names<ListRow>()
  var found = Set<Text>(), changes = List<csv.Change>(), ignored = List<Text>()
  for column, cell in header.row {
    heading = unicode.trim(cell)
    name = heading.lower_ascii()
    if fields.has(name) {
      if not found.add(name) { fail BadList.heading_twice(name) }
      changes.push(:set(header.row_number, column, name))
    } else if heading != "" {
      ignored.push(heading)
    }
  }

  (csv.with_changes(list, csv.Writer.for_programs(','), changes), ignored)
}

// Reads these as two cells of a list, so that a command can name a device however the list does.
pub fn parse_device(account: Str, zone: Str) -> DeviceId? {
  var list = "account,zone\n"
  csv.add_exact_row(edit list, [account, zone], ',')
  rows = parse_rows(list) catch _ { return none }
  rows.first()?.device()  // There's no row if both cells are blank.
}

fn parse_rows(list: Str) -> List<ListRow> {
  options = csv.Options {
    header_rules: csv.HeaderRules { duplicate_names: :first },  // Ignored columns may share one.
    max_row_bytes: Size.max_items(),
  }

  records = csv.RecordOptions { allow_missing: ["label", "code"], trim_cells: true }
  csv.decode_with<ListRow>(list, options, records: records)
}

fn ListRow.device(self) -> DeviceId {
  account = ids.parse_account(@account) else panic("an AccountCell is an account")
  DeviceId { account, zone: @zone }
}

fn ListRow.expected_code(self, pairs: Codes) -> Code? {
  if @code == "" { return none }
  if ids.parse_code(@code) is some(code) and codes.is_activation(code, pairs) { return code }
  fail BadList.bad_code(@device())
}
