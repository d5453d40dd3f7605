import cli
import io
import net
import system
import tasks
import server/config
import server/listener
import server/saved_state
import ./codes { Codes }
import ./control
import ./results_port
import ./intake { Tolerance }
import ./plan { Plan }
import ./results
import ./state { database }
import ./talk

// Receives SIA DC-09 alarm reports during a walk test.
data Options is cli.Cli {
  listen: net.Address,  // where panels connect
  results_port: net.Port,  // where to read the results so far, from this machine only
  control_port: net.Port?,  // where to send retest, skip and record, from this machine only
  devices: cli.File,  // the list of devices, as CSV with account, zone, label and code columns
  codes: Codes,  // an activation code and its restore code, such as 1110:3110
  data: cli.File,  // the folder for this test's evidence (use a new one for each test)
  tolerance: Tolerance = 40s,  // how far a timestamp may be from this machine's clock, either way
  allow_untimed: Bool,  // accept frames that have no timestamp
}

fn read_plan(path: Path, pairs: Codes) -> Plan {
  {
    list = io.read_text(path)
    walk = plan.parse(list, pairs)
    for heading in plan.ignored_columns(list) {
      Log.line("ignored a column of the list: {heading}")
    }

    walk
  } catch e {
    fail config.exit_error(2, "can't use the list of devices: {e}")
  }
}

// The receiver exits if it can't listen on any one of its ports.
fn serve(
  host: net.Host,
  port: net.Port,
  options: listener.Options,
  announce: concurrent fn(Int),
  handle: concurrent fn(edit listener.Connection) fails listener.EndReason,
  send_goodbye: concurrent fn(net.Conn, listener.EndReason),
) {
  if not listener.serve(host, port, options, announce, handle, send_goodbye) { tasks.quit(1) }
}

fn serve_ports(options: Options, walk: Plan) {
  policy = intake.Policy { tolerance: options.tolerance, allows_untimed: options.allow_untimed }
  _ = tasks.all(
    () => serve(
      options.listen.host,
      options.listen.port,
      talk.options,
      port => Console.line("listening for panels on {options.listen.line_with_port(port)}"),
      connection => talk.handle_connection(edit connection, policy),
      talk.send_goodbye,
    ),
    () => serve(
      "127.0.0.1",
      options.results_port,
      results_port.options,
      port => Console.line("results are at 127.0.0.1:{port}"),
      connection => results_port.send_results(edit connection, walk),
      results_port.send_goodbye,
    ),
    () => if options.control_port is some(control_port) {
      serve(
        "127.0.0.1",
        control_port,
        control.options,
        port => Console.line("commands go to 127.0.0.1:{port}"),
        connection => control.handle_connection(edit connection, walk),
        control.send_goodbye,
      )
    },
  )
}

// The exit code is 2 for a bad option or list, 3 if the data is in use, 4 if it's damaged, and 1
// for any other failure.
pub fn main() {
  system.private_file_modes()  // so that this machine's other users can't read what it saves
  options = cli.read<Options>("walktest")
  walk = read_plan(options.devices.path(), options.codes)
  with saved_state.Store = database.open_in(options.data.path()) {
    // A folder left over from another test would bring its passes with it.
    earlier = database.state().report_count()
    Console.line("testing {walk.listed.size} devices, with {earlier} reports already saved")

    database.upkeep().run(() => serve_ports(options, walk))
    Console.print(results.format(database.state(), walk).trim_end())
  }
}
