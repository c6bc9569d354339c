// Handles one connection. Each reply ends with an empty line.
import net
import tasks
import server/account
import server/listener
import ./gate

pub const options: listener.Options = listener.Options {
  idle_timeout: 2m,
  request_read_timeout: 5m,
  shutdown_timeout: 4s,
  files_per_connection: 0,
  limits: tasks.Limits { cpu: :per_slice(10s), memory: (2 << 20) + account.hash_memory_bytes },
}

pub fn handle_connection(edit connection: listener.Connection) {
  player = gate.admit(edit connection) else return
  connection.send("Welcome, {player}.\n\n")
}

pub fn send_goodbye(socket: net.Conn, reason: listener.EndReason) {
  farewell = match reason {
    :full => "The yard is full. Try later."
    :draining => "The yard is closing. Your work is saved."
    :idle => "You've been quiet too long. Goodbye."
    :too_long => "No: that line is too long."
    :stopped(_) | :closed | :aborted => return
  }

  _ = Net.write(socket, "{farewell}\n\n")
}
