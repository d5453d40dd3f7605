import ./helpers { fire }
import ./ids { DeviceId }

fn order_in(line: [u8]) -> Order? {
  if parse(line) is some(:order(order)) { order } else { none }
}

test "any number of spaces separate words, and a reason keeps those inside it" {
  expect parse(each("record", "  record  ")) == :record
  device = DeviceId { account: "12AB", zone: 7 }
  expect order_in("retest 12ab 007 x") == Order { action: :retest, device, reason: "x" }
  expect order_in(" skip  12AB   7   No  ladder \t")
    == Order { action: :skip, device, reason: "No  ladder" }
}

test "a reason has up to 200 characters, however many bytes they take" {
  char = each("x", "é", "🔥")
  expect order_in("skip 1234 1 {char.repeat(200)} ")?.reason == char.repeat(200)
  expect parse("skip 1234 1 {char.repeat(201)}") is none
}

test "any other line is a bad command" {
  line = each(
    "",
    "record all",
    "RECORD",
    "pass 1234 3 Fine",
    "retest",
    "retest 1234 2",
    "skip\t1234 1 x",
  )
  expect parse(line) is none
}

test "a reason can't be blank, or have a control character or bytes that aren't UTF-8" {
  reason = each("  ", "\u{a0}", "a\tb", "a\rb", "a\u{0}", "\u{1b}[2J", "a\u{7f}", "a\u{9f}")
  expect parse("skip 1234 1 {reason}") is none
  expect parse("skip 1234 1 a".bytes + [0xff]) is none
}

test "an account and a zone are read as in the list" {
  account = each(
    "1234",
    "01234",
    "abc",
    "12",
    "12G4",
    "0123456789abcdef",
    "0123456789abcdef0",
    "\t123\t",
    "\u{feff}123",
    "",
  )
  zone = each(
    "0",
    "999",
    "1000",
    "0001",
    "+1",
    "-1",
    "1.0",
    "1.5",
    "x",
    "1,2",
    "\t1\t",
    "1e2",
    "1e+2",
    "",
  )
  list = "account,zone\n{account},{zone}\n"
  listed: DeviceId? = plan.parse(list, [fire]).listed.keys().first() catch _ { none }
  expect order_in("skip {account} {zone} x")?.device == listed
}

test "the answers at the limits are worded as README.md gives them" {
  expect format_answer(:began(99)) == "ok: attempt 99\n"
  expect format_answer(:refused(:too_many_attempts)) == "error: too many attempts\n"
  expect format_answer(:refused(:full)) == "error: full\n"
}
