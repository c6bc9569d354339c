// A player's connection, once they've signed in.
import server/scenarios { send_sigterm, set_disk_fault, wait, write_bytes }
import ./helpers { join, receive, send, with_server }
import ./wording { no_such_bell, not_recorded, nothing_mounted, rest_a_while }

with scenarios

test "a player's slips are explained, and don't close the connection" {
  with_server(() => {
    join("ann")
    expect send("ann", "dance") == "No: that isn't a command. Try help."
    expect send("ann", "show").starts_with("No: write `show BELL` to ")
    expect send("ann", "show 1") == no_such_bell(1)
    expect send("ann", "{"x".repeat(600)} cast do") == "No: a line can have 512 bytes at most."
    expect send("ann", "\nbells") == "You keep no bells."

    reply = write_bytes("ann", "quit\n", 1s)
    expect reply.bytes() == "Goodbye.\n\n" and reply.is_closed()
  })
}

test "an action that can't be saved is refused" {
  with_server(() => {
    join("ann")
    set_disk_fault(:full)
    expect send("ann", "cast do") == not_recorded
    set_disk_fault(:ok)
    expect send("ann", "bells") == "You keep no bells."
  })
}

test "a quiet player stays until the yard closes, and a quiet stranger doesn't" {
  with_server(() => {
    join("ann")
    _ = receive("stranger")
    wait(3m)
    expect receive("stranger") == "You've been quiet too long. Goodbye."
    send_sigterm()
    expect receive("ann") == "The yard is closing. Your work is saved."
  })
}

test "a player has five minutes to finish a line, whether or not there's news" {
  minutes = each(4, 6)
  (has_news, keystroke) = (each(false, true), each("", " "))
  with_server(() => {
    join("ann")
    join("bo")
    var is_closed = write_bytes("ann", "bells", 1s).is_closed()
    for _ in 0..minutes {
      wait(1m)
      if has_news { _ = send("bo", "note yard hello") }
      is_closed = is_closed or write_bytes("ann", keystroke, 1s).is_closed()
    }

    expect is_closed == (minutes > 5)
  })
}

// ## Greedy and slow players

test "a player who floods the yard is made to rest, and others play on" {
  with_server(() => {
    join("ann")
    join("bo")
    replies = send("ann", "unmount\n".repeat(1000) + "cast do")
    expect replies.count(nothing_mounted) == 1000
    expect replies.ends_with(rest_a_while)
    expect send("ann", "bench shut") == rest_a_while
    expect send("ann", "bells") == "You keep no bells."
    expect send("bo", "cast do").starts_with("You break the mold")
  })
}

test "a player who stops reading holds nobody up" {
  with_server(() => {
    join("ann")
    join("deaf")
    for _ in 0..15 {
      expect send("ann", "note yard {"n".repeat(500)}\n".repeat(10)).count("pinned up") == 10
    }
  })
}
