// Helpers for scenes, which run the real main on a simulated network, disk and clock.
import time
import server/scenarios { move_clock, start, write_bytes }
import ../casting { Band }
import ../main
import ../playing { BandRow }

// ## The server

pub fn with_server(scenario: fn()) {
  scenarios.run(main.main, settings: ["--listen", "127.0.0.1:8090"], () => {
    move_clock(10m)  // A scene begins on the hour, when the tower would play.
    scenario()
  })
}

pub const three_codes = "Bronze2027a\n\nBronze2027b\nBronze2027a\nBronze2027c\n"

pub fn with_invitations(scenario: fn()) {
  settings = ["--listen", "127.0.0.1:8090", "--invitations", "codes"]
  scenarios.run(main.main, settings: settings, files: [("codes", three_codes)], () => {
    move_clock(10m)
    scenario()
  })
}

// Starts the server again, and has these players come back.
pub fn restart_for(names: [Str]) {
  start([])
  for name in names { _ = come_back(name) }
}

pub table Admission | options: Str {
  neither           | ""
  open              | "--open"
  invitations       | "--invitations codes"
}

pub fn start_with(admission: Admission) {
  start("--listen 127.0.0.1:8090 {admission.options}".words().map(word => copy word))
}

// Expects the server to fail before it listens, and returns its standard error.
pub fn refused_start(options: Str) -> Text {
  server = scenarios.start_command("--listen 127.0.0.1:8090 {options}")
  exit_code = server.wait_for_exit(10s)
  expect server.stdout() == ""
  expect exit_code is some(code) and code != 0
  server.stderr()
}

pub fn set_clock(time_of_day: Str) {
  wanted = time.parse("2027-01-08T{time_of_day}Z") else panic("that isn't a time")
  move_clock(wanted - Clock.now())
}

// ## A connection

// Sends a line on the named connection, which stays open, and returns whatever comes back.
pub fn send(connection: Str, line: Str) -> Text {
  write_bytes(connection, "{line}\n", 10s).bytes().utf8_lossy().trim_end()
}

pub fn receive(connection: Str) -> Text {
  write_bytes(connection, "", 1s).bytes().utf8_lossy().trim_end()
}

// Returns the reply, without any news that came before it.
pub fn ask(connection: Str, line: Str) -> Text {
  _ = receive(connection)
  send(connection, line)
}

// ## The gate

// Opens a connection, reads the greeting and sends a first line.
pub fn knock(connection: Str, line: Str) -> Text {
  expect receive(connection).starts_with("The Bell Tuners' Yard")
  send(connection, line)
}

pub fn join(name: Str) {
  expect knock(name, "join {name} tin and copper").starts_with("Welcome")
}

pub fn join_with(name: Str, code: Str) {
  expect knock(name, "join {name} {code} tin and copper").starts_with("Welcome, {name}.")
}

pub fn log_in(connection: Str, name: Str) {
  expect knock(connection, "login {name} tin and copper").starts_with("Welcome, {name}.")
}

// Logs in on a new connection that has the player's name, and returns the welcome.
pub fn come_back(name: Str) -> Text {
  scenarios.close(name)
  welcome = knock(name, "login {name} tin and copper")
  expect welcome.starts_with("Welcome, {name}.")
  welcome
}

// Expects a new connection that sends this to get just that reply, and then to be closed.
pub fn expect_turned_away(line: [u8], reply: Str) {
  _ = receive("unwelcome")
  heard = write_bytes("unwelcome", concat([line, "\n"]), 1s)
  expect heard.bytes().utf8_lossy() == "{reply}\n\n" and heard.is_closed()
  scenarios.close("unwelcome")
}

// ## A bell on a lathe

pub fn join_and_mount(name: Str) {
  join(name)
  _ = send(name, "cast do")
  expect send(name, "mount 1") == "Bell 1 turns on lathe 1."
}

// Ann has joined, and mounted an uncut bell 1 whose walls are those of `playing.measured_seed`.
pub fn with_measured_bell(scenario: fn()) {
  with_server(() => {
    join("ann")
    Random.below.answer_next(playing.measured_seed)
    expect send("ann", "cast do\nmount 1").ends_with("Bell 1 turns on lathe 1.")
    scenario()
  })
}

// Reads a band's row in `show 1`.
pub fn shown(connection: Str, band: Band) -> BandRow {
  playing.read_band(send(connection, "show 1"), band)
}
