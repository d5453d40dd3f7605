// The body of a frame, and the bodies of the replies to it:
//
//     "ADM-CID"0001R1L0#1234[#1234|1110 01 007]_14:05:09,01-06-2027
//
// That's the format, sequence number, receiver (optional), line, account, payload and timestamp.
import ./ids { Account, Sequence }
import ./timestamp

pub data Message {
  format: Str,
  header: Str,  // From the sequence number through the account, as it was sent. Replies echo it.
  sequence: Sequence,
  account: Account,
  content: Str,  // All that follows the `[`. If it's encrypted, the `]` is hidden too.
}

pub fn parse(body: Str) -> Message? {
  (format, after_format) = (try body.strip_prefix(`"`)).cut('"')
  (header, content) = (try after_format).cut('[')
  (routing, account) = header.cut('#')
  if not is_receiver_and_line(try routing.slice(4, routing.size)) { return none }

  Message {
    format,
    header,
    sequence: try Sequence.of(try ids.parse_decimal(routing.first_bytes(4), 4)),
    account: try ids.parse_account(try account),
    content: try content,
  }
}

fn is_receiver_and_line(text: Str) -> Bool {
  (receiver, some(line)) = text.cut('L') else return false
  ids.is_hex(line, 1, 6)
    and (receiver == ""
      or (receiver.strip_prefix("R") is some(number) and ids.is_hex(number, 1, 6)))
}

// Tells the panel that it needn't send this message again.
pub fn Message.ack(self) -> Text { "\"ACK\"{@header}[]" }

// Tells the panel that the message arrived whole, but can't be handled here.
pub fn Message.duh(self) -> Text { "\"DUH\"{@header}[]" }

// Tells the panel to correct its clock and send the message again. DC-09 fixes this header.
pub fn nak(now: Moment) -> Text { "\"NAK\"0000R0L0A0[]{timestamp.format(now)}" }
