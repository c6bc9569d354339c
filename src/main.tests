// These tests run the real main on a simulated network, disk and clock.
import tasks
import server/scenarios { power_loss, start, write_bytes }

with scenarios

fn with_server(scenario: fn()) {
  scenarios.run(main, settings: ["--listen", "127.0.0.1:8090"], scenario)
}

// Sends a line on the named connection, which stays open, and returns whatever comes back.
fn send(connection: Str, line: Str) -> Text {
  write_bytes(connection, "{line}\n", 10s).bytes().utf8_lossy().trim_end()
}

fn receive(connection: Str) -> Text {
  write_bytes(connection, "", 1s).bytes().utf8_lossy().trim_end()
}

// Opens a connection, reads the greeting and sends a first line.
fn knock(connection: Str, line: Str) -> Text {
  expect receive(connection).starts_with("The Bell Tuners' Yard")
  send(connection, line)
}

fn join(name: Str) {
  expect knock(name, "join {name} tin and copper").starts_with("Welcome")
}

fn log_in(connection: Str, name: Str) {
  expect knock(connection, "login {name} tin and copper").starts_with("Welcome, {name}.")
}

// ## The gate

test "a player can come back after a power failure, but only with the password" {
  with_server(() => {
    join("ann")
    power_loss()
    start([])
    expect knock("thief", "login ann lead and zinc") == "No: wrong name or password."
    expect knock("stranger", "login bo tin and copper") == "No: wrong name or password."
    expect knock("copycat", "join ANN lead and zinc") == "No: that name is taken."
    log_in("back", "ann")
  })
}

test "a bad name or a weak password can be tried again" {
  with_server(() => {
    expect knock("ann", "join a! tin and copper").starts_with("No: give a name")
    expect send("ann", "join ann").starts_with("No: give a name")
    expect send("ann", "join ann tin").starts_with("No: a password needs")
    expect send("ann", "join ann tin and copper\r").starts_with("Welcome, ann.")
  })
}

test "a stranger's first line closes the connection, and the lines after it aren't run" {
  with_server(() => {
    _ = receive("stranger")
    reply = write_bytes("stranger", "EHLO yard\njoin ann tin and copper\n", 1s)
    expect reply.bytes() == "No: begin with join or login.\n\n" and reply.is_closed()
    join("ann")
  })
}

test "when two players ask for one name at once, only one gets it" {
  with_server(() => {
    replies = simulate(only: [], () => {
      tasks.map_index(2, i => knock("client-{i}", "join ann secret number {i}"))
    })

    expect replies.count(reply => reply.starts_with("Welcome")) == 1
    expect replies.has("No: that name is taken.")
  })
}
