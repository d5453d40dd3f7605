import time
import ./helpers { chunk_of }

const noon: Moment = time.parse("2027-01-06T12:00:00Z") else panic("that's a time")
const alarm = `"ADM-CID"0007L0#1234[#1234|1110 01 002]`
const ack = `"ACK"0007L0#1234[]`
const duh = `"DUH"0007L0#1234[]`
const nak = `"NAK"0000R0L0A0[]_12:00:00,01-06-2027`

fn decide_at_noon(body: [u8], allows_untimed: Bool = false) -> Decision {
  decide(chunk_of(body), noon, Policy { tolerance: 40s, allows_untimed })
}

fn accepted(sent_at: Moment) -> Decision {
  event = Event { code: 1110, partition: 1, zone: 2 }
  :file(Report { account: "1234", sequence: 7, event, sent_at }, ack)
}

test "a timestamp may be off by the tolerance, either way, and no more" {
  allows_untimed = each(false, true)
  expect decide_at_noon("{alarm}_11:59:20,01-06-2027", allows_untimed) == accepted(noon - 40s)
  expect decide_at_noon("{alarm}_12:00:40,01-06-2027", allows_untimed) == accepted(noon + 40s)

  late = each(
    "11:59:19,01-06-2027",
    "12:00:41,01-06-2027",
    "12:00:00,06-01-2027",
    "00:00:00,01-01-0000",
    "23:59:59,12-31-9999",
  )
  sent_at = timestamp.parse("_{late}") else panic("that's a timestamp")
  event = Event { code: 1110, partition: 1, zone: 2 }
  expect decide_at_noon("{alarm}_{late}", allows_untimed)
    == :untimely(Untimely { account: "1234", sequence: 7, event, sent_at }, ack, nak)
}

test "a frame with no timestamp counts only if that's allowed, and one with a bad one never does" {
  expect decide_at_noon(alarm) == :refuse(:no_timestamp, nak)
  expect decide_at_noon(alarm, allows_untimed: true) == accepted(noon)
  expect decide_at_noon("{alarm}_noon", allows_untimed: true) == :refuse(:bad_timestamp, nak)
}

test "a link test is acknowledged, unless its clock is wrong" {
  link_test = `"NULL"0007L0#1234[]`
  expect decide_at_noon(link_test + each("", "_12:00:00,01-06-2027")) == :link_test(ack)
  expect decide_at_noon("{link_test}_13:00:00,01-06-2027") == :refuse(:outside_tolerance, nak)
}

test "what's left out is answered with DUH" {
  expect decide_at_noon(`"SIA-DCS"0007L0#1234[#1234|NFA002]`) == :refuse(:other_format, duh)
  expect decide_at_noon(`"*ADM-CID"0007L0#1234[9F3C07D1`) == :refuse(:other_format, duh)
  expect decide_at_noon("{alarm}[Vclip]_12:00:00,01-06-2027") == :refuse(:extended_data, duh)
  expect decide_at_noon(alarm.replace("[#1234", "[#9999")) == :refuse(:bad_payload, duh)
  expect decide_at_noon(alarm.trim_suffix("]")) == :refuse(:bad_payload, duh)
}

test "extended data that isn't UTF-8 is answered with DUH" {
  expect decide_at_noon(concat(["{alarm}[IEntr", [0xE9], "e]"])) == :refuse(:extended_data, duh)
}

test "a byte that isn't UTF-8 is taken as an é would be, wherever it is" {
  start = each(alarm, "{alarm}[Vclip]", `"SIA-DCS"0007R1L0#1234[NFA002]`, `"NULL"0007L0#1234[]`)
  body = "{start}_12:00:00,01-06-2027"
  replaced = each(0, 1)
  for at in 0..=body.size - replaced {
    (front, back) = (body[..at], body[at + replaced..])
    expected = decide_at_noon("{front}é{back}")
    for byte in 0x80..=0xFF {
      expect decide_at_noon(concat([front, [u8(byte)], back])) == expected
    }
  }
}

expect decide_at_noon("hello") == :refuse(:bad_header, none)

// A longer body can't be put in a frame. frame.tests checks that one is refused.
type Patch = Text where it.size <= 4000

test "no edit to a body makes it panic, even with a good checksum" (at: u8, gap: u8, patch: Patch) {
  body = "{alarm}_12:00:00,01-06-2027"
  start = Int(at) % body.size
  _ = decide_at_noon(body[..start] + patch + body[min(start + Int(gap) % 4, body.size)..])
}
