import ./helpers { fire, tamper }

test "a restore that's owed has the first hint that applies, or else it just hasn't come" {
  choices: [Code; 3] = [1110, 3110, 1602]
  for number in 0..24.pow(3) {
    history = List.filled_by(3, at => number / 24.pow(at) % 24).map(digit => Entry {
      code: choices[digit / 8],
      sent_at: Moment.from_seconds(digit / 4 % 2),
      place: digit / 2 % 2,
      may_be_resend: digit % 2 == 1,
    })

    var open = 0, is_marked = false, is_misnumbered = false, is_misstamped = false
    for at, entry in history {
      if entry.code == 1110 { open += 1 }
      if entry.code == 3110 and open > 0 { open -= 1 }
      if entry.may_be_resend { is_marked = true }
      if history[..at].any(earlier => entry.place < earlier.place) { is_misnumbered = true }
      if history[..at].any(earlier => entry.sent_at < earlier.sent_at) { is_misstamped = true }
    }

    shown = obstacles(history, [fire, tamper], none)
    is_owed = shown.starts_with("needs restore")
    match (is_owed, is_marked, is_misnumbered, is_misstamped) {
      (false, _, _, _) => expect not shown.has('(')
      (_, true, _, _) => expect shown.ends_with("3110 (a report may be a resend)")
      (_, _, true, _) => expect shown.ends_with("3110 (its reports are numbered out of order)")
      (_, _, _, true) => expect shown.ends_with("3110 (its reports are stamped out of order)")
      else => expect shown == "needs restore {open} x 3110"
    }
  }
}
