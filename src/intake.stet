// Decides whether a frame is evidence, and how to answer it.
import ./contact_id { Event }
import ./frame
import ./ids { Account, Sequence }
import ./message { Message }
import ./timestamp

pub type Tolerance = Duration where it >= 1s, "must be at least 1s, since timestamps are in seconds"
pub data Policy { tolerance: Tolerance, allows_untimed: Bool }

// An event from a frame that passed every check. No other module can make one.
pub type Report {
  pub readonly account: Account,
  pub readonly sequence: Sequence,
  pub readonly event: Event,
  pub readonly sent_at: Moment,  // If the frame had no timestamp, this is when it arrived.
}

// What a frame says that's readable, but outside the tolerance. It can't be saved.
pub data Untimely { account: Account, sequence: Sequence, event: Event, sent_at: Moment }

// The replies are the bodies of frames.
pub type Decision =
  | file(report: Report, ack: Text)
  | link_test(ack: Text)
  | untimely(sent: Untimely, ack: Text, nak: Text)  // It gets the ACK only if it's a known copy.
  | refuse(reason: Refusal, reply: Text?)

pub type Refusal =
  | damaged(frame.Damage)
  | bad_header
  | other_format
  | bad_payload
  | extended_data
  | bad_timestamp
  | no_timestamp
  | outside_tolerance

pub Refusal is Shown {
  fn text(self) -> LogLine {
    match self {
      :damaged(:no_frame) => "it doesn't begin with LF, a checksum and a length"
      :damaged(:bad_length) => "its length is wrong"
      :damaged(:bad_checksum) => "its checksum is wrong"
      :bad_header => "its header can't be read"
      :other_format => "it isn't unencrypted ADM-CID"
      :bad_payload => "its payload can't be read, or names another account"
      :extended_data => "it has extended data"
      :bad_timestamp => "its timestamp can't be read"
      :no_timestamp => "it has no timestamp (see --allow-untimed)"
      :outside_tolerance => "its timestamp is outside the tolerance"
    }
  }
}

// `chunk` is all that arrived between two CRs.
pub fn decide(chunk: [u8], now: Moment, policy: Policy) -> Decision {
  // A frame with a bad length or checksum is never evidence, and never gets a reply.
  claim if not frame.is_intact(chunk) { result is :refuse(_, none) }

  // Nor is a report from outside the tolerance ever evidence.
  claim if result is :file(report, _) { is_timely(report.sent_at, now, policy.tolerance) }

  // A report has its own frame's account, number, event and time, and is given that frame's ACK.
  claim if result is :file(report, ack) {
    message.parse(frame.unwrap(chunk).utf8_lossy()) is some(sent)
      and ack == sent.ack()
      and report.account == sent.account
      and report.sequence == sent.sequence
      and sent.format == "ADM-CID"
      and sent.content.cut(']') is (payload, some(stamp))
      and contact_id.parse(payload, sent.account) == report.event
      and if stamp == "" {
        policy.allows_untimed and report.sent_at == now
      } else {
        timestamp.parse(stamp) == report.sent_at
      }
  }

  // A readable report that's intact is never refused outright, and if it's on time it's accepted.
  claim if frame.is_intact(chunk)
      and message.parse(frame.unwrap(chunk).utf8_lossy()) is some(sent)
      and sent.format == "ADM-CID"
      and sent.content.cut(']') is (payload, some(stamp))
      and contact_id.parse(payload, sent.account) is some(event)
      and timestamp.parse(stamp) is some(sent_at) {
    if is_timely(sent_at, now, policy.tolerance) {
      result is :file(_, _)
    } else {
      untimely = Untimely { account: sent.account, sequence: sent.sequence, event, sent_at }
      result == :untimely(untimely, sent.ack(), message.nak(now))
    }
  }

  body = frame.unwrap(chunk) catch damage { return :refuse(:damaged(damage), none) }
  text = body.utf8_lossy()  // A panel may write its own words in another encoding.
  received = message.parse(text) else return :refuse(:bad_header, none)
  accept(received, now, policy) catch reason { :refuse(reason, reply_to(reason, received, now)) }
}

fn accept(received: Message, now: Moment, policy: Policy) -> Decision fails Refusal {
  // A report's time is the one in its frame, unless there's none and the inspector allows that.
  claim if succeeds and result is :file(report, _) {
    received.content.cut(']').1 is some(stamp)
      and if stamp == "" { policy.allows_untimed } else { timestamp.parse(stamp) == report.sent_at }
  }

  if received.format is not "ADM-CID" | "NULL" { fail Refusal.other_format }
  (payload, some(trailer)) = received.content.cut(']') else fail Refusal.bad_payload
  if trailer.starts_with("[") { fail Refusal.extended_data }

  if received.format == "NULL" {
    // A link test isn't evidence, so it needs no timestamp. But it's a chance to correct a wrong
    // clock before there's an alarm to report.
    if trailer != "" and not is_on_time(read_timestamp(trailer), now, policy.tolerance) {
      fail Refusal.outside_tolerance
    }

    return :link_test(received.ack())
  }

  event = contact_id.parse(payload, received.account) else fail Refusal.bad_payload
  sent_at = if trailer != "" {
    read_timestamp(trailer)
  } else if policy.allows_untimed {
    now
  } else {
    fail Refusal.no_timestamp
  }

  Message { account, sequence, .. } = received
  if is_on_time(sent_at, now, policy.tolerance) {
    :file(Report { account, sequence, event, sent_at }, received.ack())
  } else {
    :untimely(Untimely { account, sequence, event, sent_at }, received.ack(), message.nak(now))
  }
}

fn read_timestamp(text: Str) -> Moment fails Refusal {
  timestamp.parse(text) else fail Refusal.bad_timestamp
}

fn is_on_time(sent_at: Moment, now: Moment, tolerance: Duration) -> Bool {
  claim result == is_timely(sent_at, now, tolerance)

  now - sent_at <= tolerance and sent_at - now <= tolerance
}

spec fn is_timely(sent_at: Moment, now: Moment, tolerance: Duration) -> Bool {
  (sent_at.micros() - now.micros()).abs() <= tolerance.micros()
}

fn reply_to(reason: Refusal, received: Message, now: Moment) -> Text? {
  match reason {
    :damaged(_) | :bad_header => none
    :other_format | :bad_payload | :extended_data => received.duh()
    :bad_timestamp | :no_timestamp | :outside_tolerance => message.nak(now)
  }
}
