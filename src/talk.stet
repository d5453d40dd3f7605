// Handles a panel's connection. A report is acknowledged only once it's safely on disk.
import net
import server/listener
import server/rules
import server/saved_state
import ./contact_id { Event }
import ./frame
import ./ids { Account }
import ./intake
import ./state { database, Outcome, State }

// This has room for a whole frame after one that lost its CR.
const max_chunk_size = 2 * (frame.prefix_size + frame.max_body_size)

const max_logged_size = 128  // How much of a refused frame is logged.

// A panel may hold its connection through a long quiet spell, and reconnects if it's dropped.
pub const options: listener.Options = listener.Options {
  idle_timeout: 1h,
  evict_when_full: :any_idle,
  request_read_timeout: 30s,
  accept_queue_timeout: forever,  // On a busy machine a panel waits its turn, and isn't dropped.
  shutdown_timeout: 4s,
  files_per_connection: 0,
}

pub fn handle_connection(edit connection: listener.Connection, policy: intake.Policy) {
  // A panel is sent only the reply to its latest frame, and is sent each before the next is read.
  claim before listener.Connection.send(_, sent) {
    last respond returned some(reply) and sent == frame.wrap(reply)
  }

  claim before listener.Connection.read_until(_, _, _) {
    after respond(_, _, _) returned some(_) {
      listener.Connection.send called and listener.Connection.flush called
    }
  }

  loop {
    connection.mark_idle()  // A shutdown doesn't wait for a connection that is between frames.
    chunk = connection.read_until('\r', max_chunk_size)
    if respond(chunk, Clock.now(), policy) is some(reply) {
      connection.send(frame.wrap(reply))
      connection.flush()
    }
  }
}

// DC-09 has no message for the end of a connection.
pub fn send_goodbye(_socket: net.Conn, _reason: listener.EndReason) {}

// Returns the body of the reply. With none, the panel times out and sends the message again.
fn respond(chunk: [u8], now: Moment, policy: intake.Policy) -> Text? {
  claim intake.decide.calls.size == 1
  claim before intake.decide(judged, time, used) {
    judged == chunk and time == now and used == policy
  }

  // Nothing is saved but the report in that frame.
  claim before save(saved) {
    last intake.decide returned :file(report, _) and saved == report
  }

  // Every report is offered to the store, and gets its acknowledgment exactly when it's saved.
  claim last intake.decide returned decision and match decision {
    :file(_, ack) => if save returned true {
      result == ack
    } else {
      save returned false and result is none
    }
    :link_test(ack) => result == ack
    :untimely(sent, ack, nak) => if State.is_known_copy(_, sent) returned true {
      result == ack
    } else {
      State.is_known_copy(_, sent) returned false and result == nak
    }
    :refuse(_, reply) => result == reply
  }

  match intake.decide(chunk, now, policy) {
    :file(report, ack) => if save(report) { ack } else { none }
    :link_test(ack) => ack
    :untimely(sent, ack, nak) => if database.state().is_known_copy(sent) {
      Console.line(describe(sent.account, sent.event, :repeat))
      ack
    } else {
      log_refusal(:outside_tolerance, chunk)
      nak
    }
    :refuse(reason, reply) => {
      log_refusal(reason, chunk)
      reply
    }
  }
}

fn log_refusal(reason: intake.Refusal, chunk: [u8]) {
  Log.line("refused a frame: {reason}: {chunk.last_items(max_logged_size).utf8_lossy()}")
}

// Returns whether the report is on disk, from this copy or an earlier one.
fn save(report: intake.Report) -> Bool {
  // A repeat is acknowledged just as a new report is, and nothing else is.
  claim saved_state.Database.change.calls.size == 1
  claim result == (saved_state.Database<State>.change<Outcome>(_, _) returned :counted | :repeat)

  // What the store says is what `file` said of this report.
  claim before State.file(_, filed, limit) { filed == report and limit == state.max_reports }

  claim if result { State.file returned :counted | :repeat }

  outcome = database.change(rules.no_caller(), (evidence, _) => {
    claim last State.file returned filed and result == filed

    evidence.file(report)
  }) catch e {
    Log.line("can't save a report from {report.account}, so it wasn't acknowledged: {e}")
    return false
  }

  Console.line(describe(report.account, report.event, outcome))
  outcome is not :no_room
}

fn describe(account: Account, event: Event, outcome: Outcome) -> LogLine {
  zone = event.zone.zero_pad(3)
  code = event.code.zero_pad(4)
  what_happened: LogLine = match outcome {
    :counted => "counted"
    :repeat => "repeat"
    :no_room => "not acknowledged, since the data folder has all the reports that it can hold"
  }

  "account {account} zone {zone} code {code}: {what_happened}"
}
