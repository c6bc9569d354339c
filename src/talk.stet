// Handles one connection. Each reply ends with an empty line. So does each item of news,
// which begins with "* " and never comes in the middle of a reply.
import error
import net
import tasks
import server/account
import server/listener
import server/rate
import server/saved_state
import ./actions { Turn }
import ./gate { SignedIn }
import ./invitations { Invitations }
import ./player { Name }
import ./protocol { Action, max_line_size }
import ./queries
import ./quotas
import ./refusal { Refusal }
import ./state { database }

pub const options: listener.Options = listener.Options {
  idle_timeout: 2m,
  request_read_timeout: 5m,
  shutdown_timeout: 4s,
  files_per_connection: 0,
  memory_per_connection: 320 << 10,  // A player who has fallen behind is sent all the news at once.
  limits: tasks.Limits { cpu: :per_slice(10s), memory: (2 << 20) + account.hash_memory_bytes },

  // Otherwise the listener drops a line such as `login ann HTTP/2 and copper`, with no reply. A web
  // page still can't send commands, since the gate closes at the first line that isn't one.
  http: true,
}

pub fn handle_connection(edit connection: listener.Connection, invited: Invitations?) {
  player = gate.admit(edit connection, invited) else return
  connection.idle_timeout = forever  // A player may only listen. TCP keepalive drops a dead one.
  var told = database.state().news.latest
  kept = queries.list_kept(database.state(), player.name)
  connection.send(
    "Welcome, {player.name}. Type guide to learn the craft, or help for the commands.\n{kept}\n\n"
  )
  loop {
    connection.send(take_news(edit told, player.name))
    line = read_line_or_news(edit connection, told) else continue
    if line.trim().is_empty() { continue }
    reply = respond(player, line) else return connection.send("Goodbye.\n\n")
    connection.send("{reply}\n\n")
  }
}

fn take_news(edit told: Int, player: Name) -> Text {
  state = database.state()
  text = state.news.since(told, player)
  told = state.news.latest
  text
}

// Returns none if there's news first, or if the line is too long.
fn read_line_or_news(edit connection: listener.Connection, told: Int) -> List<u8>? {
  news = database.watch(state => state.news.latest > told) catch _ {
    fail listener.EndReason.aborted
  }

  connection.mark_idle()
  connection.read_line_or(max_line_size, news.key, () => news.is_due()) catch :too_long {
    connection.skip_line()
    connection.send("No: a line can have {max_line_size} bytes at most.\n\n")
    none
  }
}

// Returns none if the player is leaving.
fn respond(player: SignedIn, line: [u8]) -> Text? {
  command = protocol.parse(line) catch e { return "No: {e.explain()}" }
  match command {
    :query(query) => queries.run(database.state(), player.name, query) catch e {
      "No: {e.explain()}"
    }
    :action(action) => act(player, action)
    :quit => none
  }
}

// Replies only once the action is on disk.
fn act(player: SignedIn, action: Action) -> Text {
  // No adoption is saved unless it was counted among its player's ten an hour.
  claim before saved_state.Database.change(_, _, _) {
    if action is :adopt(_) {
      rate.spend(rate.Rate { name: "adoptions", n: 10, per: 1h }, player.name, 1) returned true
    }
  }

  quotas.count_action(player.name, action) catch refusal { return "No: {refusal.explain()}" }
  seed = Random.below(Int.max_value())
  database.change(player.author, (state, tx) => {
    name = Name.of(tx.user_id) else panic("only a player's name is signed in")
    actions.run(edit state, Turn { player: name, now: tx.now, seed }, action)
  }) catch e {
    match e {
      Refusal(refusal) => "No: {refusal.explain()}"
      error.Error(failure) => explain_unsaved(failure)
    }
  }
}

fn explain_unsaved(failure: error.Error) -> Text {
  Log.line("can't save an action: {failure}")
  if failure.had_no_effect() {
    return "No: the yard can't record that now, so nothing was done."
  }

  // A look can't settle it, since queries leave out a change that's in the file but wasn't synced.
  "Unsure: that may or may not have been done, and may show only after a restart. "
    + "If it was a cut, try again with trim."
}

pub fn send_goodbye(socket: net.Conn, reason: listener.EndReason) {
  farewell = match reason {
    :full => "The yard is full. Try later."
    :draining => "The yard is closing. Your work is saved."
    :idle => "You've been quiet too long. Goodbye."
    :too_long => "No: that line is too long."
    :stopped(_) | :closed | :aborted => return
  }

  _ = Net.write(socket, "{farewell}\n\n")
}
