// Handles a connection to the control port, which sends one command, is answered and is closed.
import cores
import net
import server/listener
import server/rules
import server/saved_state
import ./attempts { Answer, Order }
import ./command
import ./plan { Plan }
import ./record
import ./state { database, State }

// A command takes under 1 KB, unless it's padded with spaces or zeros.
const max_line_size = 1 << 20

const bad_command = "error: bad command\n"
const not_saved = "error: not saved\n"

pub const options: listener.Options = listener.Options {
  accept_queue_timeout: forever,
  shutdown_timeout: 4s,
  files_per_connection: 0,
}

pub fn handle_connection(edit connection: listener.Connection, walk: Plan) {
  connection.mark_idle()  // A shutdown doesn't wait for a command that hasn't come.
  answer = match command.parse(connection.read_line(max_line_size)) {
    some(:order(order)) => save(order, walk)
    some(:record) => make_record(walk)
    none => bad_command
  }

  connection.send(answer)
}

pub fn send_goodbye(socket: net.Conn, reason: listener.EndReason) {
  if reason is :too_long | :closed { _ = Net.write(socket, bad_command) }
}

// The order is checked and carried out in one change, so that no report can come between the two.
fn save(order: Order, walk: Plan) -> Text {
  // The answer is ok only once the store has saved what `carry_out` did with this order.
  claim before State.carry_out(_, given, _, limit) { given == order and limit == state.max_reports }
  claim result == ""
    or result == not_saved
    or (last saved_state.Database<State>.change<Answer>(_, _) returned saved
      and result == command.format_answer(saved))

  answer = database.change(rules.no_caller(), (evidence, _) => {
    claim last State.carry_out returned outcome and result == outcome

    evidence.carry_out(order, walk)
  }) catch e {
    Log.line("can't save a {order.action.name}: {e}")

    // A refusal means that nothing changed. If the store can't tell, say nothing, as in a crash.
    return if e.had_no_effect() { not_saved } else { "" }
  }

  command.format_answer(answer)
}

fn make_record(walk: Plan) -> Text {
  evidence = database.state()

  // Panels are still answered while this runs.
  cores.compute(() => record.format(evidence, walk)) else fail listener.EndReason.aborted
}
