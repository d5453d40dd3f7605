// What the inspector is testing: the list of devices, and the codes to expect from them.
import csv
import ./codes { Codes }
import ./ids { DeviceId, Zone }

pub data Plan {
  labels: Map<DeviceId, Text>,  // Every listed device, in the list's order.
  codes: Codes,
}

type AccountCell = Text where ids.is_hex(it, 3, 16), "must be 3 to 16 hexadecimal digits"

data ListRow { account: AccountCell, zone: Zone, label: Text = "" }
ListRow is csv.Csv

pub type BadList = empty | listed_twice(DeviceId)

pub BadList is Shown {
  fn text(self) -> LogLine {
    match self {
      :empty => "it has no devices"
      :listed_twice(device) => "account {device.account} zone {device.zone} is listed twice"
    }
  }
}

// `list` is CSV with the columns account and zone, and perhaps label.
pub fn parse(list: Str, pairs: Codes) -> Plan {
  var labels = Map<DeviceId, Text>()
  options = csv.RecordOptions { allow_missing: ["label"], trim_cells: true }
  for row in csv.decode<ListRow>(list, ',', options) {
    account = ids.parse_account(row.account) else panic("an AccountCell is an account")
    device = DeviceId { account, zone: row.zone }
    if labels.has(device) { fail BadList.listed_twice(device) }
    labels[device] = row.label
  }

  if labels.is_empty() { fail BadList.empty }
  Plan { labels, codes: pairs }
}
