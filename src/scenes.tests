// Steps for the tests that run the real main on a simulated network, disk and clock.
import server/scenarios {
  checkpoint, close, connect_to, run_command, start, write_bytes, write_file,
}
import ./frame
import ./main as receiver

// Every start has these, and then any `flags`.
pub const arguments =
  "--listen 127.0.0.1:8090 --results-port 9001 --data data --devices list.csv --codes 1110:3110"

pub const control_port = "--control-port 9002"

pub const two_devices = "account,zone,label\n1234,1,Lobby smoke\n1234,2,Stair pull station\n"

// The receiver is installed, but not started.
pub fn with_machine(scenario: fn()) { scenarios.run(receiver.main, autostart: false, scenario) }

// The receiver is running on the list of two devices. Use this for a test that calls `simulate`,
// which can delay a receiver that `start_with` first started for longer than `send` waits.
pub fn with_receiver(flags: Str = "", scenario: fn()) {
  settings = "{arguments} {flags}"
  files = [("list.csv", two_devices.bytes)]
  scenarios.run(receiver.main, settings: settings.words().list(), files: files, scenario)
}

// Starts the receiver on this list, after stopping it if it's running.
pub fn start_with(list: Str, flags: Str = "") {
  write_file("list.csv", list)
  start("{arguments} {flags}".words().map(word => copy word))
}

// Returns the columns that standard error names as ignored.
pub fn start_and_list_ignored(list: Str, flags: Str = "") -> List<Text> {
  since = checkpoint()
  start_with(list, flags)
  since.log_lines().filter_map(line => copy line.strip_prefix("ignored a column of the list: "))
}

// Expects the receiver to refuse to start on this list, and returns its standard error.
pub fn complaint_about(list: Str, flags: Str) -> Text {
  write_file("list.csv", list)
  refused = run_command("{arguments} {flags}")
  expect refused.exit_code == 2
  refused.stderr
}

pub fn restart_after(crash: fn()) {
  crash()
  start([])
}

// Sends bytes on the named connection, which stays open, and returns the reply, if any.
pub fn send(connection: Str, bytes: [u8]) -> Text {
  write_bytes(connection, bytes, 2s).bytes().utf8_lossy()
}

pub fn ack(sequence: Int, account: Str = "1234") -> Text {
  frame.wrap("\"ACK\"{sequence.zero_pad(4)}L0#{account}[]")
}

pub fn read_results() -> Text {
  connect_to("inspector", 9001)
  reply = write_bytes("inspector", "", 2s)
  expect reply.is_closed()
  close("inspector")
  reply.bytes().utf8_lossy()
}

pub fn summary() -> Text { read_results().cut('\n').0 }

// Sends a line to the control port, and returns the answer.
pub fn ask(line: Str, connection: Str = "control") -> Text {
  connect_to(connection, 9002)
  answer = send(connection, "{line}\n")
  close(connection)
  answer
}
