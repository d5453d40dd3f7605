// The ADM-CID (Contact ID) payload, as in `#1234|1110 01 007`: an optional account, and then the
// code, the partition and the zone.
import ./ids { Account, Code, Zone, parse_decimal }

pub type Partition = Int where 0 <= it <= 99
pub data Event { code: Code, partition: Partition, zone: Zone }

// `account` is the one in the message's header. A payload that names another is refused, since
// there's no telling which panel it's about.
pub fn parse(payload: Str, account: Account) -> Event? {
  fields = match payload.cut('|') {
    (whole, none) => whole
    (named, some(rest)) => {
      if ids.parse_account(try named.strip_prefix("#")) != account { return none }
      rest
    }
  }

  [code, partition, zone] = fields.split(' ').list() else return none
  Event {
    code: try ids.parse_code(code),
    partition: try Partition.of(try parse_decimal(partition, 2)),
    zone: try Zone.of(try parse_decimal(zone, 3)),
  }
}
