// The numbers that identify panels, devices and events.

// In upper case. Leading zeros are part of an account, so 01234 isn't 1234.
pub type Account = Text where is_hex(it, 3, 16) and it == it.upper_ascii()

pub type Zone = Int where 0 <= it <= 999
pub type Sequence = Int where 0 <= it <= 9999

// A Contact ID qualifier and event together, such as 1110 for a new fire alarm.
pub type Code = Int where 0 <= it <= 9999

pub data DeviceId { account: Account, zone: Zone }

pub fn is_hex(text: Str, min_size: Int, max_size: Int) -> Bool {
  min_size <= text.size <= max_size and text.bytes.all(c => c is '0'..='9' | 'A'..='F' | 'a'..='f')
}

pub fn parse_account(text: Str) -> Account? { Account.of(text.upper_ascii()) }

pub fn parse_code(text: Str) -> Code? { Code.of(try parse_decimal(text, 4)) }

// Reads a field of exactly `size` decimal digits.
pub fn parse_decimal(text: Str, size: Int) -> Int? {
  if text.size != size { return none }
  Int.of(try text.parse_digits(10))
}
