// Joining a yard that's by invitation.
import tasks
import server/scenarios { kill, power_loss, set_disk_fault, start }
import ../main
import ./helpers {
  expect_turned_away, join, join_with, knock, log_in, receive, refused_start, restart_for, send,
  start_with, three_codes, with_invitations,
}
import ./wording {
  name_taken, needs_an_option, not_invited, password_is_name, too_many_joins, weak_password,
}

with scenarios

test "an unknown or used code is turned away, whatever the name and the password" {
  with_invitations(() => {
    join_with("ann", "Bronze2027a")
    expect_turned_away("join bo tin and copper", not_invited)
    for code in ["Bronze2027a", "bronze2027b", "Bronze2027z"] {
      for password in ["tin and copper", "short", "bo", "tin\tand copper", "q".repeat(257)] {
        for name in ["ann", "bo"] {
          expect_turned_away("join {name} {code} {password}", not_invited)
        }
      }
    }

    log_in("back", "ann")
  })
}

test "a join that's refused for its name or password leaves the code unused" {
  with_invitations(() => {
    join_with("ann", "Bronze2027a")
    expect knock("bo", "join ann Bronze2027b tin and copper") == name_taken
    expect send("bo", "join bo Bronze2027b short") == weak_password
    expect send("bo", "join bo Bronze2027b BO") == password_is_name
    expect send("bo", "join bo Bronze2027b tin and copper").starts_with("Welcome, bo.")
  })
}

test "the greeting and the reply to a malformed join ask for a code" {
  with_invitations(() => {
    greeting = receive("ann")
    expect greeting.contains("join NAME CODE PASSWORD") and send("ann", "help") == greeting
    for line in [
      "join",
      "join ann",
      "join ann Bronze2027a ",
      "join a! Bronze2027a tin and copper",
    ] {
      expect send("ann", line)
        == "No: write `join NAME CODE PASSWORD`, with a name of 2 to 16 letters or digits."
    }

    expect send("ann", " JOIN  Ann  Bronze2027a  tin and copper\r").starts_with("Welcome, ann.")
    log_in("back", "ann")
  })
}

test "a file that can't be read, or has a bad line, stops the server before it listens" {
  (file, reason) = each(("codes", "line 2 of the invitations"), ("missing", "no such file"))
  scenarios.run(main.main, autostart: false, files: [("codes", "Bronze2027a\nbad code!\n")], () => {
    ended = scenarios.run_command("--listen 127.0.0.1:8090 --invitations {file}")
    expect ended.exit_code == 1 and ended.stdout == "" and ended.stderr.contains(reason)
    expect not ended.stderr.contains("bad code") and not ended.stderr.contains("Bronze")
  })
}

test "when two people use one code at once, only one of them becomes a player" {
  names = ["cy", each("di", "cy")]
  with_invitations(() => {
    replies = simulate(only: [], () => {
      tasks.map_index(2, i => knock("client-{i}", "join {names[i]} Bronze2027c secret number {i}"))
    })

    expect replies.count(reply => reply.starts_with("Welcome")) == 1 and replies.has(not_invited)
    for i, reply in replies {
      expect knock("again-{i}", "login {names[i]} secret number {i}").starts_with("Welcome")
        == reply.starts_with("Welcome")
    }
  })
}

test "the loser of a race for a name can still use their code" {
  codes = ["Bronze2027a", "Bronze2027b"]
  with_invitations(() => {
    replies = simulate(only: [], () => {
      tasks.map_index(2, i => knock("client-{i}", "join ann {codes[i]} tin and copper"))
    })

    loser = replies.find(name_taken) else panic("nobody lost")
    join_with("bo", codes[loser])
    expect_turned_away("join cy {codes[1 - loser]} tin and copper", not_invited)
  })
}

test "a code stays used through a crash, and if it's taken out of the file and put back" {
  with_invitations(() => {
    join_with("ann", "Bronze2027a")
    kill()
    scenarios.write_file("codes", "")
    restart_for(["ann"])

    // The file is read only at the start.
    scenarios.write_file("codes", three_codes)
    expect_turned_away("join bo Bronze2027b tin and copper", not_invited)
    start([])
    expect_turned_away("join ed Bronze2027a tin and copper", not_invited)
    join_with("bo", "Bronze2027b")

    start_with(:open)
    join("ed")
    log_in("again", "ann")
  })
}

test "whatever fails, a code is used exactly if it made a player" {
  with_invitations(() => {
    _ = receive("ann")
    reply = simulate(() => send("ann", "join ann Bronze2027a tin and copper"))

    power_loss()
    start([])
    has_joined = knock("back", "login ann tin and copper").starts_with("Welcome")
    expect not reply.starts_with(if has_joined { "No:" } else { "Welcome" })
    if has_joined {
      expect_turned_away("join bo Bronze2027a tin and copper", not_invited)
      kill()
      expect refused_start("").lines().has(needs_an_option)
    } else {
      join_with("bo", "Bronze2027a")
    }
  })
}

test "bad codes use up an address's tries, and then no reply tells a good code from a bad one" {
  with_invitations(() => {
    for guess in 1..=199 {
      expect_turned_away("join ann Copper{guess}xx tin and copper", not_invited)
    }

    join_with("ann", "Bronze2027a")
    for code in ["Bronze2027a", "Bronze2027b", "Bronze2027z"] {
      for rest in ["bo {code} tin and copper", "ann {code} tin", "bo {code} {"q".repeat(257)}"] {
        expect knock("late", "join {rest}") == too_many_joins
        scenarios.close("late")
      }
    }

    log_in("back", "ann")
  })
}

test "no code reaches a reply, the news, the log or the saved data" {
  with_invitations(() => {
    join_with("ann", "Bronze2027a")
    var heard = knock("again", "join bo Bronze2027a tin and copper")
    heard += knock("swapped", "join Bronze2027b bo tin and copper")
    heard += knock("confused", "login Bronze2027b Bronze2027b")
    heard += knock("bo", "join bo Bronze2027b")
    heard += send("bo", "join bo Bronze2027b tin and copper\ncast do")
    set_disk_fault(:full)
    heard += knock("cy", "join cy Bronze2027c tin and copper")
    heard += receive("ann")
    expect heard.contains("* bo casts") and not heard.contains("ronze2027")

    whole_scene = scenarios.Checkpoint {}
    expect whole_scene.was_logged("can't add a player")
    expect not whole_scene.was_logged("ronze2027")
    expect scenarios.count_files_containing("ronze2027") == 1  // That's the file of codes.
  })
}
