// How the gate treats a connection that hasn't signed in.
import tasks
import server/scenarios { set_disk_fault, wait, write_bytes }
import ./helpers { expect_turned_away, join, knock, receive, send, with_server }
import ./wording { name_taken, not_signed_in, not_text, too_long_at_gate }

with scenarios

// ## What a stranger sends

test "the gate explains a login with no password, and reads lines of up to 512 bytes" {
  with_server(() => {
    greeting = receive("ann")
    expect send("ann", "login ann")
      == "No: give a name of 2 to 16 letters or digits, and then a password."
    expect send("ann", "help".pad_end(512)) == greeting
    farewell = write_bytes("ann", "QUIT\n", 1s)
    expect farewell.bytes() == "Goodbye.\n\n" and farewell.is_closed()

    expect_turned_away("{"x".repeat(513)}", "No: that line is too long.")
  })
}

test "a stranger's first line closes the connection, and the lines after it aren't run" {
  with_server(() => {
    expect_turned_away("EHLO yard\njoin ann tin and copper", not_signed_in)
    join("ann")
  })
}

test "the gate says why it hangs up on Latin-1, or on a telnet client that negotiates" {
  with_server(() => {
    join("ann")
    expect_turned_away(concat(["join di caf", [0xe9], " au lait"]), not_text)
    expect_turned_away(concat([[0xff, 0xfd, 0x03], "login ann tin and copper"]), not_text)
    expect knock("di", "join di café au lait").starts_with("Welcome, di.")
  })
}

table Opening | text: Str {
  bare        | ""
  join        | "join di "
  login       | "login di "
  help        | "help "
}

type Noise = List<u8> where it.size <= 500

test "the gate answers every line that isn't blank" (opening: Opening, noise: Noise) {
  line = concat([opening.text, noise.filter(byte => byte != '\n')])
  with_server(() => {
    text = line.utf8() else return expect_turned_away(line, not_text)
    expect knock("stranger", text).is_empty() == text.is_blank()
  })
}

test "a player's line is answered even if it looks like HTTP" {
  with_server(() => {
    expect knock("ann", "help  HTTP/").starts_with("The Bell Tuners' Yard")
    expect send("ann", "join ann HTTP/2 and copper").starts_with("Welcome, ann.")
    expect knock("back", "login ann HTTP/2 and copper").starts_with("Welcome, ann.")
    expect_turned_away(concat(["join di HTTP/caf", [0xe9]]), not_text)
  })
}

test "a web page can't make a browser send commands" {
  opening = each(
    "POST / HTTP/1.1\r\nHost: yard\r\n\r",
    "help / HTTP/1.1\r\nHost: yard\r\n\r",
    "join /ann HTTP/1.1\r\nHost: yard\r\n\r",
    "\u{16}\u{3}\u{1}\u{0}\u{44}\u{1}\u{0}\u{0}\u{40}\u{3}\u{3}",  // TLS
    "\u{0}\u{1}\u{0}\u{0}!\u{12}",                                 // STUN
  )
  with_server(() => {
    _ = receive("browser")
    reply = write_bytes("browser", "{opening}\njoin ann tin and copper\n", 10s)
    expect reply.bytes().ends_with("{not_signed_in}\n\n") and reply.is_closed()
    join("ann")
  })
}

// ## How long a stranger stays

fn wait_until(time: MonotonicTime) { wait(time - Clock.monotonic()) }

test "a stranger who keeps talking is sent away at five minutes, and one who logs in isn't" {
  with_server(() => {
    join("ann")
    arrived = Clock.monotonic()
    for turn in 0..=9 {
      wait_until(arrived + 30s * turn)
      for stranger in ["lingerer", "late"] {
        expect not write_bytes(stranger, if turn % 2 == 0 { "\n" } else { "help\n" }, 1s)
          .is_closed()
      }
    }

    expect send("late", "login ann tin and copper").starts_with("Welcome, ann.")
    wait_until(arrived + 5m)
    reply = write_bytes("lingerer", "", 1s)
    expect reply.bytes() == "{too_long_at_gate}\n\n" and reply.is_closed()

    wait_until(arrived + 10m)
    expect send("late", "bells") == "You keep no bells."
  })
}

table Stall      | text: Str {
  blank          | "\n"
  help           | "help\n"
  bare_join      | "join\n"
  weak_join      | "join ann tin\n"
  part_of_a_line | " "
}

type QuietSeconds = Int where 5 <= it <= 115
type Stalls = List<(Stall, QuietSeconds)> where 1 <= it.size <= 8

test "whatever a stranger sends, and whenever, the stay ends at five minutes" (stalls: Stalls) {
  with_server(() => {
    last_second = Clock.monotonic() + 5m - 1s
    _ = receive("stranger")
    var turn = 0
    while Clock.monotonic() < last_second {
      (stall, quiet) = stalls[turn % stalls.size]
      wait(min(1s * quiet, last_second - Clock.monotonic()))
      expect not write_bytes("stranger", stall.text, 200ms).is_closed()
      turn += 1
    }

    reply = write_bytes("stranger", "", 2s)
    expect reply.bytes() == "{too_long_at_gate}\n\n" and reply.is_closed()
  })
}

fn stay_to_last_second(strangers: [Str]) {
  arrived = Clock.monotonic()
  for minute in 0..5 {
    wait_until(arrived + 1m * minute)
    for stranger in strangers { _ = send(stranger, "help") }
  }

  wait_until(arrived + 5m - 1s)
}

test "a sign-in that's being checked at five minutes is answered, and no later one is" {
  with_server(() => {
    stay_to_last_second(["client-0", "client-1"])
    set_disk_fault(:slow(4s))
    replies = tasks.map_index(2, i => {
      send("client-{i}", "join ann tin and copper\njoin bo tin and copper")
    })

    expect replies.any(reply => reply.starts_with("Welcome, ann."))
    expect replies.has("{name_taken}\n\n{too_long_at_gate}")
  })
}

test "a stranger can't stay longer by leaving the replies unread" {
  with_server(() => {
    stay_to_last_second(["deaf"])
    _ = write_bytes("deaf", "help\n".repeat(5000), 0s)
    wait(5s)

    // The gate has given up by now, so making room doesn't bring the goodbye.
    reply = write_bytes("deaf", "", 1s)
    expect reply.is_closed() and not reply.bytes().contains("Goodbye")
  })
}
