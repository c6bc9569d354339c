// The gate of the yard, where a connection joins or logs in.
import error
import tasks
import unicode
import server/account
import server/auth
import server/credentials
import server/listener
import server/rate
import server/rules
import server/saved_state
import ./invitations { CodeHash, Invitations, hash_code }
import ./player { Name, Player, parse_name }
import ./protocol { max_line_size }
import ./state { State, database }

const max_password_size = 256  // Any name and password have to fit on a `login` line.
const max_stay = 5m
const late_reply_timeout = 2s
const joins_per_address = rate.Rate { name: "joins", n: 200, per: 1h }

fn greeting(invited: Invitations?) -> Str {
  if invited is none { open_greeting } else { invitation_greeting }
}

const open_greeting = """
  The Bell Tuners' Yard
    join NAME PASSWORD    if you're new (it's sent in the clear, so make one up)
    login NAME PASSWORD   if you've been here before
  """

const invitation_greeting = """
  The Bell Tuners' Yard
    join NAME CODE PASSWORD   if you're new, with the code from your invitation
                              (the password is sent in the clear, so make one up)
    login NAME PASSWORD       if you've been here before
  """

// A player who has joined or given the right password. Only this module can make one, so no command
// can choose whose name it acts in. The store passes `author` to `State.rules` as `tx.user_id`.
pub type SignedIn { pub readonly name: Name, pub readonly author: rules.Actor<Text> }

fn sign_in(name: Name) -> SignedIn {
  vouched = auth.any_sign_in_as(name) else panic("letters and digits make a valid user name")
  SignedIn { name, author: rules.verified_user(vouched.with_stamp("")) }
}

type Outcome = admitted(Name) | try_again(Text) | turned_away(Text)

// Returns who has come in, or none if the connection should close. `invited` is none in a yard
// that anyone may join.
pub fn admit(edit connection: listener.Connection, invited: Invitations?) -> SignedIn? {
  // There's no way in but `join` and `log_in`.
  claim before sign_in(name) {
    (last join returned :admitted(who) and who == name)
      or (last log_in returned :admitted(who) and who == name)
  }

  // In a yard by invitation, no player is made without a listed code.
  claim before add_player(_, _, _, code) {
    if invited is some(codes) { code is some(given) and codes.lists(given) }
  }

  deadline = Clock.monotonic() + max_stay
  tell(edit connection, deadline, greeting(invited))
  loop {
    outcome: Outcome = match read_line_before(edit connection, deadline) {
      some(bytes) if bytes.utf8() is some(line) => {
        if line.is_blank() { continue }
        answer(connection, invited, line)  // The deadline doesn't interrupt a sign-in.
      }
      some(_) => :turned_away("No: {protocol.ParseError.unprintable.explain()}")
      none => :turned_away("You've been at the gate too long. Goodbye.")
    }

    match outcome {
      :admitted(name) => return sign_in(name)
      :try_again(reply) => tell(edit connection, deadline, reply)
      :turned_away(reply) => {
        tell(edit connection, deadline, reply)
        return none
      }
    }
  }
}

// Returns none once the deadline has passed, even if more lines have arrived.
fn read_line_before(edit connection: listener.Connection, deadline: MonotonicTime) -> List<u8>? {
  time_left = deadline - Clock.monotonic()
  if time_left <= 0s { return none }
  connection.mark_idle()
  tasks.limit_waits(time_left, () => connection.read_line(max_line_size)) catch reason {
    if Clock.monotonic() < deadline { fail reason }
    return none
  }
}

// The wait is limited, or a stranger could stay past the deadline by reading slowly.
fn tell(edit connection: listener.Connection, deadline: MonotonicTime, message: Str) {
  tasks.limit_waits(max(deadline - Clock.monotonic(), late_reply_timeout), () => {
    connection.send("{message}\n\n")
    connection.flush()
  })
}

fn answer(connection: listener.Connection, invited: Invitations?, line: Str) -> Outcome {
  (verb, arguments) = split_first_word(line)
  match verb.lower_ascii()[..] {
    "join" => {
      applicant = parse_applicant(invited, arguments) else return explain_join(invited)
      join(connection, applicant)
    }
    "login" => {
      (name, password) = parse_name_and_rest(arguments) else return needs_name_and_password
      log_in(connection, name, password)
    }
    "help" => :try_again(greeting(invited))
    "quit" => :turned_away("Goodbye.")

    // The client may be speaking another protocol, so its later lines mustn't run as commands.
    else => :turned_away("No: begin with join or login.")
  }
}

fn split_first_word(text: Str) -> (Str, Str) {
  (word, rest) = text.trim().cut(' ')
  (word, (rest else "").trim())
}

// Returns none unless the text is a name with something after it.
fn parse_name_and_rest(text: Str) -> (Name, Str)? {
  (word, rest) = split_first_word(text)
  if rest.is_empty() { return none }
  (try parse_name(word), rest)
}

const needs_name_and_password =
  Outcome.try_again("No: give a name of 2 to 16 letters or digits, and then a password.")

fn explain_join(invited: Invitations?) -> Outcome {
  if invited is none { return needs_name_and_password }
  :try_again("No: write `join NAME CODE PASSWORD`, with a name of 2 to 16 letters or digits.")
}

// ## Joining

// What the file of invitations says of an applicant's code. One that's listed may have been used.
type Code = not_needed | listed(CodeHash) | unlisted

data Applicant { name: Name, code: Code, password: Str }

fn parse_applicant(invited: Invitations?, arguments: Str) -> Applicant? {
  (name, rest) = try parse_name_and_rest(arguments)
  codes = invited else return Applicant { name, code: :not_needed, password: rest }
  (word, password) = split_first_word(rest)
  if password.is_empty() { return none }
  hash = hash_code(word)
  Applicant { name, code: if codes.lists(hash) { :listed(hash) } else { :unlisted }, password }
}

// A join gets the first of these that applies.
table JoinRefusal | reason: Str {
  out_of_tries    | "too many have joined from your address. Try later."
  not_invited     | "that invitation isn't valid."
  too_long        | "a password can have {max_password_size} bytes at most."
  name_taken      | "that name is taken."
  unprintable     | "a password can't have control characters, such as a backspace or a tab."
  same_as_name    | "a password can't be your name."
  too_weak        | "a password needs 8 characters or more, and can't be a common one."
}

fn refuse(refusal: JoinRefusal) -> Outcome {
  reply = "No: {refusal.reason}"
  if refusal is :out_of_tries | :not_invited { :turned_away(reply) } else { :try_again(reply) }
}

fn join(connection: listener.Connection, applicant: Applicant) -> Outcome {
  // Joining lets a player in only if the store took the name as a new one.
  claim if result is :admitted(who) {
    who == applicant.name
      and any saved_state.Database<State>.change<Addition>(_, _) returned addition {
        addition is :added
      }
  }

  // That answer came from `add_player`, so the name was nobody's before.
  claim if result is :admitted(who) { add_player(name: who) returned :added }

  // The try is counted first, so that past the limit no reply depends on the code.
  if applicant.uses_a_try(database.state())
      and not rate.spend(joins_per_address, "{connection.source()}", 1) {
    return refuse(:out_of_tries)
  }

  if applicant.refusal(database.state()) is some(refusal) { return refuse(refusal) }
  password_hash = account.check_and_hash(applicant.password, account.PasswordRules {}) catch e {
    return if e.status == 400 { refuse(:too_weak) } else { trouble(e) }
  }

  // Someone else may have taken the name or the code while the password was being hashed.
  code: CodeHash? = if applicant.code is :listed(hash) { hash } else { none }
  addition = database.change(rules.no_caller(), (state, _) => {
    add_player(edit state, applicant.name, password_hash, code)
  }) catch e {
    return trouble(e)
  }

  match addition {
    :added => :admitted(applicant.name)
    :code_used => refuse(:not_invited)
    :name_taken => refuse(:name_taken)
  }
}

// Any join that has a code could be a guess at one, so only an open yard lets some go uncounted.
fn Applicant.uses_a_try(self, state: State) -> Bool {
  @code is not :not_needed or @refusal(state) is not some(:too_long | :name_taken)
}

// Finds what's wrong before the account library is asked to judge the password and hash it.
fn Applicant.refusal(self, state: State) -> JoinRefusal? {
  if @code is :unlisted { return :not_invited }
  if @code is :listed(hash) and state.is_code_used(hash) { return :not_invited }

  // `PasswordRules` has a limit too, but what has to fit is the password as it's sent.
  if @password.size > max_password_size { return :too_long }
  if state.players.has(@name) { return :name_taken }

  // Some clients send their editing keys, and then the password isn't the one that the player saw.
  // `log_in` doesn't test this, since a saved password may have such characters.
  if not protocol.is_printable(@password) { return :unprintable }
  if unicode.fold_simple(@password) == @name { return :same_as_name }
  none
}

type Addition = added | code_used | name_taken

fn add_player(edit state: State, name: Name, password_hash: Text, code: CodeHash?) -> Addition {
  claim (result is :added)
    == not ((old state).players.has(name)
      or (code is some(given) and (old state).is_code_used(given)))

  // The code is used if it makes a player, and otherwise nothing changes.
  claim if result is :added {
    state.players.row(name) is some(player) and player.code == code
  } else {
    identical(state, old state)
  }

  if code is some(given) and state.is_code_used(given) { return :code_used }
  if state.players.has(name) { return :name_taken }
  state.players.insert(name, Player(password_hash, code))
  :added
}

fn trouble(failure: error.Error) -> Outcome {
  Log.line("can't add a player: {failure}")
  if failure.had_no_effect() {
    return :try_again("No: the yard can't take you on now. Try later.")
  }

  :try_again("Unsure: you may have joined. Try to log in.")
}

// ## Logging in

fn log_in(connection: listener.Connection, name: Name, password: Str) -> Outcome {
  // A password that couldn't be checked lets nobody in.
  claim if result is :admitted(who) { who == name and account.authenticate_conn returned :known(_) }

  given = credentials.wrap_password(name, password)
  match account.authenticate_conn(connection.socket, given, asked => find_player(asked)) {
    :known(_) => :admitted(name)
    :down | :failed(_) =>
      :turned_away("No: too many wrong passwords, or the gate is busy. Try later.")
    :unknown | :bad | :expired | :bad_with_reason(_) => :turned_away("No: wrong name or password.")
  }
}

// Returns the player's id, password hash and role.
fn find_player(word: Str) -> (Text, Text, Int)? {
  name = try parse_name(word)
  found = try database.state().players.get(name)
  (name, found.hash_to_check(), 0)
}
