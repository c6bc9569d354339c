// The gate of the yard, where a connection joins or logs in.
import error
import tasks
import unicode
import server/account
import server/auth
import server/credentials
import server/listener
import server/rate
import server/rules
import server/saved_state
import ./invitations { CodeHash, Invitations, hash_code }
import ./player { Name, Player, parse_name }
import ./protocol
import ./state { State, database }

const max_line_size = 512
const max_password_size = 256  // Any name and password have to fit on a `login` line.
const max_stay = 5m
const late_reply_timeout = 2s
const joins_per_address = rate.Rate { name: "joins", n: 200, per: 1h }

fn greeting(invited: Invitations?) -> Str {
  if invited is none { open_greeting } else { invitation_greeting }
}

const open_greeting = """
  The Bell Tuners' Yard
    join NAME PASSWORD    if you're new (it's sent in the clear, so make one up)
    login NAME PASSWORD   if you've been here before
  """

const invitation_greeting = """
  The Bell Tuners' Yard
    join NAME CODE PASSWORD   if you're new, with the code from your invitation
                              (the password is sent in the clear, so make one up)
    login NAME PASSWORD       if you've been here before
  """

// A player who has joined or given the right password. Only this module can make one, so no command
// can choose whose name it acts in. The store passes `author` to `State.rules` as `tx.user_id`.
pub type SignedIn { pub readonly name: Name, pub readonly author: rules.Actor<Text> }

fn sign_in(name: Name) -> SignedIn {
  vouched = auth.any_sign_in_as(name) else panic("letters and digits make a valid user name")
  SignedIn { name, author: rules.verified_user(vouched.with_stamp("")) }
}

type Outcome = admitted(Name) | try_again(Text) | turned_away(Text)

// Returns who has come in, or none if the connection should close. `invited` is none in a yard
// that anyone may join.
pub fn admit(edit connection: listener.Connection, invited: Invitations?) -> SignedIn? {
  // There's no way in but `join` and `log_in`.
  claim before sign_in(name) {
    (last join returned :admitted(who) and who == name)
      or (last log_in returned :admitted(who) and who == name)
  }

  // In a yard by invitation, no player is made without a listed code.
  claim before add_player(_, _, _, code) {
    if invited is some(codes) { code is some(given) and codes.lists(given) }
  }

  deadline = Clock.monotonic() + max_stay
  tell(edit connection, deadline, greeting(invited))
  loop {
    outcome: Outcome = match read_line_before(edit connection, deadline) {
      some(bytes) if bytes.utf8() is some(line) => {
        if line.is_blank() { continue }
        answer(connection, invited, line)  // The deadline doesn't interrupt a sign-in.
      }
      some(_) => :turned_away("No: {protocol.ParseError.unprintable.explain()}")
      none => :turned_away("You've been at the gate too long. Goodbye.")
    }

    match outcome {
      :admitted(name) => return sign_in(name)
      :try_again(reply) => tell(edit connection, deadline, reply)
      :turned_away(reply) => {
        tell(edit connection, deadline, reply)
        return none
      }
    }
  }
}

// Returns none once the deadline has passed, even if more lines have arrived.
fn read_line_before(edit connection: listener.Connection, deadline: MonotonicTime) -> List<u8>? {
  time_left = deadline - Clock.monotonic()
  if time_left <= 0s { return none }
  connection.mark_idle()
  tasks.limit_waits(time_left, () => connection.read_line(max_line_size)) catch reason {
    if Clock.monotonic() < deadline { fail reason }
    return none
  }
}

// The wait is limited, or a stranger could stay past the deadline by reading slowly.
fn tell(edit connection: listener.Connection, deadline: MonotonicTime, message: Str) {
  tasks.limit_waits(max(deadline - Clock.monotonic(), late_reply_timeout), () => {
    connection.send("{message}\n\n")
    connection.flush()
  })
}

fn answer(connection: listener.Connection, invited: Invitations?, line: Str) -> Outcome {
  (verb, rest) = line.trim().cut(' ')
  (word, after_name) = (rest else "").trim().cut(' ')
  match (verb.lower_ascii()[..], parse_name(word), after_name) {
    ("join", some(name), some(given)) if invited is none =>
      join(connection, invited, name, none, given.trim())
    ("join", some(name), some(given)) if given.trim().cut(' ') is (code, some(password)) =>
      join(connection, invited, name, hash_code(code), password.trim())
    ("join", _, _) if invited is not none =>
      :try_again("No: write `join NAME CODE PASSWORD`, with a name of 2 to 16 letters or digits.")
    ("login", some(name), some(given)) => log_in(connection, name, given.trim())
    ("join" | "login", _, _) =>
      :try_again("No: give a name of 2 to 16 letters or digits, and then a password.")
    ("help", _, _) => :try_again(greeting(invited))
    ("quit", _, _) => :turned_away("Goodbye.")

    // The client may be speaking another protocol, so its later lines mustn't run as commands.
    else => :turned_away("No: begin with join or login.")
  }
}

const name_taken = Outcome.try_again("No: that name is taken.")
const not_invited = Outcome.turned_away("No: that invitation isn't valid.")
const out_of_tries = Outcome.turned_away("No: too many have joined from your address. Try later.")

fn join(
  connection: listener.Connection,
  invited: Invitations?,
  name: Name,
  code: CodeHash?,
  password: Str,
) -> Outcome {
  // Joining lets a player in only if the store took the name as a new one.
  claim if result is :admitted(who) {
    who == name and any saved_state.Database<State>.change<Addition>(_, _) returned addition {
      addition is :added
    }
  }

  // That answer came from `add_player`, so the name was nobody's before.
  claim if result is :admitted(who) { add_player(name: who) returned :added }

  if invited is some(codes) {
    // The try is counted first, so that past the limit no reply depends on the code.
    if not spend_a_try(connection) { return out_of_tries }
    given = code else return not_invited
    if not codes.lists(given) or database.state().is_code_used(given) { return not_invited }
  }

  // `PasswordRules` has a limit too, but what has to fit is the password as it's sent.
  if password.size > max_password_size {
    return :try_again("No: a password can have {max_password_size} bytes at most.")
  }

  if database.state().players.has(name) { return name_taken }
  if invited is none and not spend_a_try(connection) { return out_of_tries }

  if flaw_in_password(name, password) is some(flaw) { return :try_again(flaw) }
  password_hash = account.check_and_hash(password, account.PasswordRules {}) catch e {
    if e.status != 400 { return trouble(e) }
    return :try_again("No: a password needs 8 characters or more, and can't be a common one.")
  }

  // Someone else may have taken the name or the code while the password was being hashed.
  addition = database.change(rules.no_caller(), (state, _) => {
    add_player(edit state, name, password_hash, code)
  }) catch e {
    return trouble(e)
  }

  match addition {
    :added => :admitted(name)
    :code_used => not_invited
    :name_taken => name_taken
  }
}

fn spend_a_try(connection: listener.Connection) -> Bool {
  rate.spend(joins_per_address, "{connection.source()}", 1)
}

// Returns the reply to a new password that the account library would take, but shouldn't.
fn flaw_in_password(name: Name, password: Str) -> Text? {
  // Some clients send their editing keys, and then the password isn't the one that the player saw.
  // `log_in` doesn't test this, since a saved password may have such characters.
  if not protocol.is_printable(password) {
    return "No: a password can't have control characters, such as a backspace or a tab."
  }

  if unicode.fold_simple(password) == name { return "No: a password can't be your name." }
  none
}

type Addition = added | code_used | name_taken

fn add_player(edit state: State, name: Name, password_hash: Text, code: CodeHash?) -> Addition {
  claim (result is :added)
    == not ((old state).players.has(name)
      or (code is some(given) and (old state).is_code_used(given)))

  // The code is used if it makes a player, and otherwise nothing changes.
  claim if result is :added {
    state.players.row(name) is some(player) and player.code == code
  } else {
    identical(state, old state)
  }

  if code is some(given) and state.is_code_used(given) { return :code_used }
  if state.players.has(name) { return :name_taken }
  state.players.insert(name, Player(password_hash, code))
  :added
}

fn trouble(failure: error.Error) -> Outcome {
  Log.line("can't add a player: {failure}")
  if failure.had_no_effect() {
    return :try_again("No: the yard can't take you on now. Try later.")
  }

  :try_again("Unsure: you may have joined. Try to log in.")
}

fn log_in(connection: listener.Connection, name: Name, password: Str) -> Outcome {
  // A password that couldn't be checked lets nobody in.
  claim if result is :admitted(who) { who == name and account.authenticate_conn returned :known(_) }

  given = credentials.wrap_password(name, password)
  match account.authenticate_conn(connection.socket, given, asked => find_player(asked)) {
    :known(_) => :admitted(name)
    :down | :failed(_) =>
      :turned_away("No: too many wrong passwords, or the gate is busy. Try later.")
    :unknown | :bad | :expired | :bad_with_reason(_) => :turned_away("No: wrong name or password.")
  }
}

// Returns the player's id, password hash and role.
fn find_player(word: Str) -> (Text, Text, Int)? {
  name = try parse_name(word)
  found = try database.state().players.get(name)
  (name, found.hash_to_check(), 0)
}
