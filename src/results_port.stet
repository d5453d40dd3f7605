// Handles a connection to the results port, which is sent the table and then closed.
import cores
import net
import server/listener
import ./plan { Plan }
import ./results
import ./state { database }

// A large table takes a lot of memory, and there's only one inspector.
pub const options: listener.Options = listener.Options {
  max_connections: 8,
  shutdown_timeout: 4s,
  files_per_connection: 0,
}

pub fn send_results(edit connection: listener.Connection, walk: Plan) {
  evidence = database.state()

  // Panels are still answered while this runs.
  text = cores.compute(() => results.format(evidence, walk)) else fail listener.EndReason.aborted
  connection.send(text)
}

pub fn send_goodbye(socket: net.Conn, reason: listener.EndReason) {
  if reason is :full { _ = Net.write(socket, "too many readers; try again\n") }
}
