// The gate of the yard, where a connection joins or logs in.
import error
import tasks
import unicode
import server/account
import server/auth
import server/credentials
import server/listener
import server/rate
import server/rules
import server/saved_state
import ./player { Name, Player, parse_name }
import ./protocol
import ./state { State, database }

const max_line_size = 512
const max_password_size = 256  // Any name and password have to fit on a `login` line.
const max_stay = 5m
const late_reply_timeout = 2s
const joins_per_address = rate.Rate { name: "joins", n: 200, per: 1h }

const greeting = """
  The Bell Tuners' Yard
    join NAME PASSWORD    if you're new (it's sent in the clear, so make one up)
    login NAME PASSWORD   if you've been here before
  """

// A player who has joined or given the right password. Only this module can make one, so no command
// can choose whose name it acts in. The store passes `author` to `State.rules` as `tx.user_id`.
pub type SignedIn { pub readonly name: Name, pub readonly author: rules.Actor<Text> }

fn sign_in(name: Name) -> SignedIn {
  vouched = auth.any_sign_in_as(name) else panic("letters and digits make a valid user name")
  SignedIn { name, author: rules.verified_user(vouched.with_stamp("")) }
}

type Outcome = admitted(Name) | try_again(Text) | turned_away(Text)

// Returns who has come in, or none if the connection should close.
pub fn admit(edit connection: listener.Connection) -> SignedIn? {
  // There's no way in but `join` and `log_in`.
  claim before sign_in(name) {
    (last join returned :admitted(who) and who == name)
      or (last log_in returned :admitted(who) and who == name)
  }

  deadline = Clock.monotonic() + max_stay
  tell(edit connection, deadline, greeting)
  loop {
    outcome = if read_line_before(edit connection, deadline) is some(bytes) {
      line = bytes.utf8() else return none
      if line.is_blank() { continue }
      answer(connection, line)  // The deadline doesn't interrupt a sign-in.
    } else {
      Outcome.turned_away("You've been at the gate too long. Goodbye.")
    }

    match outcome {
      :admitted(name) => return sign_in(name)
      :try_again(reply) => tell(edit connection, deadline, reply)
      :turned_away(reply) => {
        tell(edit connection, deadline, reply)
        return none
      }
    }
  }
}

// Returns none once the deadline has passed, even if more lines have arrived.
fn read_line_before(edit connection: listener.Connection, deadline: MonotonicTime) -> List<u8>? {
  time_left = deadline - Clock.monotonic()
  if time_left <= 0s { return none }
  connection.mark_idle()
  tasks.limit_waits(time_left, () => connection.read_line(max_line_size)) catch reason {
    if Clock.monotonic() < deadline { fail reason }
    return none
  }
}

// The wait is limited, or a stranger could stay past the deadline by reading slowly.
fn tell(edit connection: listener.Connection, deadline: MonotonicTime, message: Str) {
  tasks.limit_waits(max(deadline - Clock.monotonic(), late_reply_timeout), () => {
    connection.send("{message}\n\n")
    connection.flush()
  })
}

fn answer(connection: listener.Connection, line: Str) -> Outcome {
  (verb, rest) = line.trim().cut(' ')
  (word, password) = (rest else "").trim().cut(' ')
  match (verb.lower_ascii()[..], parse_name(word), password) {
    ("join", some(name), some(given)) => join(connection, name, given.trim())
    ("login", some(name), some(given)) => log_in(connection, name, given.trim())
    ("join" | "login", _, _) =>
      :try_again("No: give a name of 2 to 16 letters or digits, and then a password.")
    ("help", _, _) => :try_again(greeting)
    ("quit", _, _) => :turned_away("Goodbye.")

    // The client may be speaking another protocol, so its later lines mustn't run as commands.
    else => :turned_away("No: begin with join or login.")
  }
}

fn join(connection: listener.Connection, name: Name, password: Str) -> Outcome {
  // Joining lets a player in only if the store took the name as a new one.
  claim if result is :admitted(who) {
    who == name and any saved_state.Database<State>.change<Bool>(_, _) returned is_new { is_new }
  }

  // That answer came from `add_player`, so the name was nobody's before.
  claim if result is :admitted(who) { add_player(name: who) returned true }

  // `PasswordRules` has a limit too, but what has to fit is the password as it's sent.
  if password.size > max_password_size {
    return :try_again("No: a password can have {max_password_size} bytes at most.")
  }

  taken = "No: that name is taken."
  if database.state().players.has(name) { return :try_again(taken) }
  if not rate.spend(joins_per_address, "{connection.source()}", 1) {
    return :turned_away("No: too many have joined from your address. Try later.")
  }

  // Some clients send their editing keys, and then the password isn't the one that the player saw.
  // `log_in` doesn't test this, since a saved password may have such characters.
  if not protocol.is_printable(password) {
    return :try_again("No: a password can't have control characters, such as a backspace or a tab.")
  }

  if unicode.fold_simple(password) == name {
    return :try_again("No: a password can't be your name.")
  }

  password_hash = account.check_and_hash(password, account.PasswordRules {}) catch e {
    if e.status != 400 { return trouble(e) }
    return :try_again("No: a password needs 8 characters or more, and can't be a common one.")
  }

  // Someone else may have taken the name while the password was being hashed.
  is_new = database.change(rules.no_caller(), (state, _) => {
    add_player(edit state, name, password_hash)
  }) catch e {
    return trouble(e)
  }

  if is_new { :admitted(name) } else { :try_again(taken) }
}

// Returns false if the name is taken.
fn add_player(edit state: State, name: Name, password_hash: Text) -> Bool {
  claim result != (old state).players.has(name)

  if state.players.has(name) { return false }
  state.players.insert(name, Player(password_hash))
  true
}

fn trouble(failure: error.Error) -> Outcome {
  Log.line("can't add a player: {failure}")
  if failure.had_no_effect() {
    return :try_again("No: the yard can't take you on now. Try later.")
  }

  :try_again("Unsure: you may have joined. Try to log in.")
}

fn log_in(connection: listener.Connection, name: Name, password: Str) -> Outcome {
  // A password that couldn't be checked lets nobody in.
  claim if result is :admitted(who) { who == name and account.authenticate_conn returned :known(_) }

  given = credentials.wrap_password(name, password)
  match account.authenticate_conn(connection.socket, given, asked => find_player(asked)) {
    :known(_) => :admitted(name)
    :down | :failed(_) =>
      :turned_away("No: too many wrong passwords, or the gate is busy. Try later.")
    :unknown | :bad | :expired | :bad_with_reason(_) => :turned_away("No: wrong name or password.")
  }
}

// Returns the player's id, password hash and role.
fn find_player(word: Str) -> (Text, Text, Int)? {
  name = try parse_name(word)
  found = try database.state().players.get(name)
  (name, found.hash_to_check(), 0)
}
