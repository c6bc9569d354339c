// Joining a yard that's open to anyone.
import tasks
import server/scenarios { move_clock, set_disk_fault, wait, write_bytes }
import ./helpers { join, knock, log_in, receive, send, with_server }
import ./wording {
  long_password, name_taken, not_signed_in, password_is_name, too_many_joins, weak_password,
}

with scenarios

test "a player whose joining can't be saved isn't let in" {
  with_server(() => {
    set_disk_fault(:full)
    expect knock("ann", "join ann tin and copper")
      == "No: the yard can't take you on now. Try later."
    expect send("ann", "bells") == not_signed_in
  })
}

test "any name that can join can act, however long it stays connected" {
  name = each("00", "admin", "anonymous", "visitor", "sixteenletters16")
  with_server(() => {
    join(name)
    wait(3h)
    move_clock(24h * 400)
    _ = send(name, "cast do")
    expect send(name, "bells").ends_with("Bell 1 (do) is on {name}'s bench.")
  })
}

test "a bad name or a weak password can be tried again" {
  with_server(() => {
    expect knock("ann", "join a! tin and copper").starts_with("No: give a name")
    expect send("ann", "join ann").starts_with("No: give a name")
    expect send("ann", "join ann tin") == weak_password
    expect send("ann", "join ann tin and copper\r").starts_with("Welcome, ann.")
  })
}

test "when two players ask for one name at once, only one gets it" {
  with_server(() => {
    replies = simulate(only: [], () => {
      tasks.map_index(2, i => knock("client-{i}", "join ann secret number {i}"))
    })

    expect replies.count(reply => reply.starts_with("Welcome")) == 1
    expect replies.has(name_taken)
    for i, reply in replies {
      expect knock("again-{i}", "login ann secret number {i}").starts_with("Welcome")
        == reply.starts_with("Welcome")
    }
  })
}

// ## A new password

test "a password can't be the player's name, but it can have the name in it" {
  with_server(() => {
    expect knock("new", "join wilhelmina9 WILHELMINA9") == password_is_name
    expect send("new", "join wilhelmina9 wilhelmina9 rings").starts_with("Welcome, wilhelmina9.")
  })
}

const name_characters = "abcdefghijklmnopqrstuvwxyz0123456789"

type CharacterIndex = Int where 0 <= it < 36
data NameCharacter { at: CharacterIndex, is_upper_in_name: Bool, is_upper_in_password: Bool }
type NameCharacters = List<NameCharacter> where 2 <= it.size <= 16

test "no name is taken as its own password, whatever its length or case" (drawn: NameCharacters) {
  var name = "", password = ""
  for character in drawn {
    lower = name_characters[character.at..character.at + 1]
    name.add(if character.is_upper_in_name { lower.upper_ascii() } else { lower })
    password.add(if character.is_upper_in_password { lower.upper_ascii() } else { lower })
  }

  with_server(() => {
    expect knock("new", "join {name} {password}") == password_is_name
  })
}

// The account library would save the Kelvin sign as a K.
test "a name can't pass as another password by way of Unicode" {
  with_server(() => {
    expect knock("new", "join katherine9 \u{212a}atherine9") == password_is_name
  })
}

test "a password that was corrected with backspaces is refused, and can be typed again" {
  with_server(() => {
    expect knock("ann", "join ann tin and coppre\u{8}\u{8}er")
      == "No: a password can't have control characters, such as a backspace or a tab."
    expect send("ann", "join ann tin and copper").starts_with("Welcome, ann.")
    log_in("back", "ann")
  })
}

test "join takes no password with a control character in it" {
  with_server(() => {
    _ = receive("ann")
    for code in 0..=0x9f {
      if code is 0x0a | 0x20..=0x7e { continue }
      expect send("ann", "join ann tin and{Char(u8(code))}copper").starts_with("No: a password")
    }
  })
}

test "a password can have any visible characters" {
  password = each(`!"#$%&'()*+,-./:;<=>?@[\]^_{|}~`, "étain  et cuivre", "e\u{301}tain 鐘 🔔")
  with_server(() => {
    expect knock("ann", "join ann {password}").starts_with("Welcome, ann.")
    expect knock("back", "login ann {password}").starts_with("Welcome, ann.")
  })
}

test "a player who joins with a line of 256 bytes can log in" {
  password = "q".repeat(247)
  with_server(() => {
    expect knock("ann", "join ann {password}").starts_with("Welcome, ann.")
    expect knock("back", "login ann {password}").starts_with("Welcome, ann.")
  })
}

test "a password can have 256 bytes, and no more" {
  with_server(() => {
    expect knock("ann", "join ann {"q".repeat(257)}") == long_password
    expect send("ann", "join ann {"q".repeat(256)}").starts_with("Welcome, ann.")
  })
}

test "the longest password that join takes can log in, whatever the name and the alphabet" {
  name = each("al", "sixteenletters16")

  // The account library composes accents, which makes the last two shorter than they were sent.
  letter = each("q", "🔔", "e\u{301}", "\u{1100}\u{1161}\u{11a8}")
  with_server(() => {
    for size in reverse 200..=520 {
      password = letter.repeat(size / letter.size) + "z".repeat(size % letter.size)
      reply = knock("new", "join {name} {password}")
      if reply.starts_with("Welcome") {
        expect knock("back", "login {name} {password}\r").starts_with("Welcome, {name}.")
        return
      }

      scenarios.close("new")
    }

    panic("join took no long password")
  })
}

// ## An address's tries

test "one address can't try to join without end" {
  with_server(() => {
    replies = knock("greedy", "join ann tin\n".repeat(200) + "join ann tin and copper")
    expect replies.count(weak_password) == 200
    expect replies.ends_with(too_many_joins)
  })
}

test "in an open yard, a taken name or an overlong password isn't counted as a try to join" {
  overlong = "join ann {"q".repeat(257)}"
  with_server(() => {
    join("ann")
    _ = receive("greedy")
    for _ in 0..200 {
      expect send("greedy", "join ann tin") == name_taken
      expect send("greedy", overlong) == long_password
    }

    for _ in 0..199 { expect send("greedy", "join bo tin") == weak_password }

    expect send("greedy", "join ann tin") == name_taken
    expect send("greedy", overlong) == long_password
    reply = write_bytes("greedy", "join bo tin and copper\n", 10s)
    expect reply.bytes() == "{too_many_joins}\n\n"
    expect reply.is_closed()
  })
}
