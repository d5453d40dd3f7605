// Codes, reports and frames for the tests to send.
import ./codes { CodePair }
import ./frame
import ./intake
import ./state { Outcome, State }
import ./timestamp

pub const fire = CodePair { activation: 1110, restore: 3110 }
pub const pull_station = CodePair { activation: 1115, restore: 3115 }
pub const tamper = CodePair { activation: 1137, restore: 3137 }

// Files an event, such as "1110 01 001", that's sent and arrives at `time` after 1970.
pub fn hear(
  edit evidence: State,
  sequence: Int,
  event: Str,
  time: Duration,
  account: Str = "1234",
  limit: Size = state.max_reports,
) -> Outcome {
  now = Moment.epoch() + time
  body = "\"ADM-CID\"{sequence.zero_pad(4)}L0#{account}[{event}]{timestamp.format(now)}"
  policy = intake.Policy { tolerance: 1s, allows_untimed: false }
  :file(report, _) = intake.decide(chunk_of(body), now, policy) else panic("the frame is valid")
  evidence.file(report, limit)
}

// Zone 1 of panel 1234 sends these sequence numbers and codes, `step` apart from `time` on.
pub fn zone_1_sends(
  edit evidence: State,
  sent: [(Int, Int)],
  time: Duration = 0s,
  step: Duration = 0s,
) {
  for at, (sequence, code) in sent {
    _ = hear(edit evidence, sequence, "{code.zero_pad(4)} 01 001", time + step * at)
  }
}

// A frame without its CR. Unlike a reply's, its body needn't be UTF-8.
pub fn chunk_of(body: [u8]) -> List<u8> {
  concat(["\n{frame.checksum(body).hex(4)}{body.size.hex(4)}".upper_ascii(), body])
}
