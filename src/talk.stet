// Handles a panel's connection. A report is acknowledged only once it's safely on disk.
import net
import server/listener
import server/rules
import ./contact_id
import ./frame
import ./ids { DeviceId }
import ./message
import ./state { database, Report }

// This has room for a whole frame after one that lost its CR.
const max_chunk_size = 2 * (frame.prefix_size + frame.max_body_size)

// A panel may hold its connection through a long quiet spell, and reconnects if it's dropped.
pub const options: listener.Options = listener.Options {
  idle_timeout: 1h,
  evict_when_full: :any_idle,
  request_read_timeout: 30s,
  shutdown_timeout: 4s,
  files_per_connection: 0,
}

pub fn handle_connection(edit connection: listener.Connection) {
  loop {
    connection.mark_idle()  // A shutdown doesn't wait for a connection that is between frames.
    chunk = connection.read_until('\r', max_chunk_size)
    if respond(chunk) is some(reply) {
      connection.send(frame.wrap(reply))
      connection.flush()
    }
  }
}

// DC-09 has no message for the end of a connection.
pub fn send_goodbye(_socket: net.Conn, _reason: listener.EndReason) {}

// Returns the body of the reply. With none, the panel times out and sends the message again.
fn respond(chunk: [u8]) -> Text? {
  body = frame.unwrap(chunk) catch _ { return none }
  received = try message.parse(body)
  if received.format != "ADM-CID" { return received.duh() }
  event = contact_id.parse(received.payload, received.account) else return received.duh()
  device = DeviceId { account: received.account, zone: event.zone }
  report = Report { device, code: event.code }
  database.change(rules.no_caller(), (state, _) => state.record(report)) catch e {
    Log.line("can't save a report: {e}")
    return none
  }

  received.ack()
}
