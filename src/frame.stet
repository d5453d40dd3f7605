// The envelope around every DC-09 message: LF, checksum, length, body, CR. The checksum and the
// length are four hexadecimal digits each, and cover just the body.
import crc

pub const max_body_size = 0xFFF  // The length's first digit is always 0.
pub const prefix_size = 9        // The LF, the checksum and the length.

const crc16_arc = crc.Crc.of(0xA001)

pub type Damage = no_frame | bad_length | bad_checksum

pub fn checksum(body: [u8]) -> Int { Int(crc16_arc.update_raw(0, body)) }

pub fn wrap(body: Str) -> Text {
  require body.size <= max_body_size

  "\n{checksum(body).hex(4).upper_ascii()}{body.size.hex(4).upper_ascii()}{body}\r"
}

// Returns the body of the frame in `chunk`, which is all that arrived between two CRs. The frame
// begins at the last LF, so that noise or a frame that was cut short doesn't spoil the next one.
pub fn unwrap(chunk: [u8]) -> [u8] fails Damage {
  // A frame is accepted exactly when its length and checksum are right.
  claim succeeds == is_intact(chunk)
  claim if succeeds {
    chunk.find_last('\n') is some(at) and result == chunk[at + 9..]
  }

  start = chunk.find_last('\n') else fail Damage.no_frame
  frame = chunk[start..]
  if frame.size < prefix_size { fail Damage.no_frame }
  body = frame[prefix_size..]
  if body.size > max_body_size or hex_value(frame[5..9]) != body.size { fail Damage.bad_length }
  if hex_value(frame[1..5]) != checksum(body) { fail Damage.bad_checksum }
  body
}

fn hex_value(digits: [u8]) -> Int? { Int.of(try digits.parse_digits(16)) }

pub spec fn is_intact(chunk: [u8]) -> Bool {
  at = chunk.find_last('\n') else return false
  if at + 9 > chunk.size { return false }
  sum = chunk[at + 1..at + 5].parse_digits(16) else return false
  length = chunk[at + 5..at + 9].parse_digits(16) else return false
  length <= 0xFFF and length == chunk.size - (at + 9) and sum == checksum(chunk[at + 9..])
}
