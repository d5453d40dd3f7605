// The inspector's commands, and their answers, as lines of text.
import unicode
import ./attempts { Action, Answer, Order, Reason }
import ./plan

pub type Command = order(Order) | record

pub fn parse(line: [u8]) -> Command? {
  (name, arguments) = next_word(try line.utf8())
  if name == "record" and arguments == "" { return :record }

  (account, after_account) = next_word(arguments)
  (zone, reason) = next_word(after_account)
  :order(Order {
    action: try Action.from_name(name),
    device: try plan.parse_device(account, zone),
    reason: try Reason.of(unicode.trim(reason)),
  })
}

// The first word, and the rest.
fn next_word(text: Str) -> (Str, Str) {
  (word, rest) = text.trim_chars(" ").cut(' ')
  (word, rest else "")
}

pub fn format_answer(answer: Answer) -> Text {
  match answer {
    :began(attempt) => "ok: attempt {attempt}\n"
    :skipped => "ok: skipped\n"
    :refused(:not_listed) => "error: not listed\n"
    :refused(:full) => "error: full\n"
    :refused(:nothing_to_retest) => "error: nothing to retest\n"
    :refused(:not_silent) => "error: not silent\n"
    :refused(:too_many_attempts) => "error: too many attempts\n"
  }
}
