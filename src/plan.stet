// What the inspector is testing: the list of devices, and the codes to expect from them.
import csv
import ./codes { Codes }
import ./ids { DeviceId, Zone }

pub data Plan {
  labels: Map<DeviceId, Text>,  // Every listed device, in the list's order.
  codes: Codes,
}

type AccountCell = Text where ids.is_hex(it, 3, 16), "must be 3 to 16 hexadecimal digits"

data ListRow { account: AccountCell, zone: Zone, label: Text = "" }
ListRow is csv.Csv

pub type BadList = empty | listed_twice(DeviceId)

pub BadList is Shown {
  fn text(self) -> LogLine {
    match self {
      :empty => "it has no devices"
      :listed_twice(device) => "account {device.account} zone {device.zone} is listed twice"
    }
  }
}

// `list` is CSV with the columns account and zone, and perhaps label.
pub fn parse(list: Str, pairs: Codes) -> Plan {
  var labels = Map<DeviceId, Text>()
  for row in parse_rows(list) {
    device = row.device()
    if labels.has(device) { fail BadList.listed_twice(device) }
    labels[device] = row.label
  }

  if labels.is_empty() { fail BadList.empty }
  Plan { labels, codes: pairs }
}

// Reads these as two cells of a list, so that a command can name a device however the list does.
pub fn parse_device(account: Str, zone: Str) -> DeviceId? {
  var list = "account,zone\n"
  csv.add_exact_row(edit list, [account, zone], ',')
  rows = parse_rows(list) catch _ { return none }
  rows.first()?.device()  // There's no row if both cells are blank.
}

fn parse_rows(list: Str) -> List<ListRow> {
  options = csv.RecordOptions { allow_missing: ["label"], trim_cells: true }
  csv.decode<ListRow>(list, ',', options)
}

fn ListRow.device(self) -> DeviceId {
  account = ids.parse_account(@account) else panic("an AccountCell is an account")
  DeviceId { account, zone: @zone }
}
