import ./frame
import ./intake
import ./timestamp

// The report of an event, such as "1110 01 001", that's sent and arrives at `time` after 1970.
pub fn report(account: Str, sequence: Int, event: Str, time: Duration) -> intake.Report {
  now = Moment.epoch() + time
  body = "\"ADM-CID\"{sequence.zero_pad(4)}L0#{account}[{event}]{timestamp.format(now)}"
  policy = intake.Policy { tolerance: 1s, allows_untimed: false }
  :record(accepted, _) =
    intake.decide(frame.wrap(body).trim_suffix("\r"), now, policy) else panic("the frame is valid")
  accepted
}

// A frame without its CR. Unlike a reply's, its body needn't be UTF-8.
pub fn chunk_of(body: [u8]) -> List<u8> {
  concat(["\n{frame.checksum(body).hex(4)}{body.size.hex(4)}".upper_ascii(), body])
}
