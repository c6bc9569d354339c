// These tests run the real main on a simulated network, disk and clock.
import server/scenarios { kill, power_loss, send_sigterm, set_disk_fault, wait, write_bytes }
import ./scenes/helpers {
  Admission, expect_turned_away, join, join_and_mount, join_with, knock, log_in, receive,
  refused_start, restart_for, send, start_with, three_codes, with_invitations, with_server,
}
import ./scenes/wording {
  handed_over, needs_an_option, no_such_bell, not_invited, not_yours, nothing_mounted, rest_a_while,
}

with scenarios

// ## Starting a yard that's by invitation

test "a yard where a code has been used doesn't start if --invitations is forgotten" {
  with_invitations(() => {
    join_with("ann", "Bronze2027a")
    kill()
    expect refused_start("").lines().has(needs_an_option)

    scenarios.write_file("codes", "")
    restart_for(["ann"])
  })
}

test "no yard starts with both --invitations and --open" {
  with_invitations(() => {
    if each(false, true) { join_with("ann", "Bronze2027a") }
    kill()
    expect refused_start("--open --invitations codes")
      .contains("--invitations and --open can't be given together")
  })
}

test "--open lets anyone join, for that run only" {
  with_invitations(() => {
    join_with("ann", "Bronze2027a")
    start_with(:open)
    expect receive("vic").contains("\n  join NAME PASSWORD ")
    expect send("vic", "join vic tin and copper").starts_with("Welcome, vic.")
    send_sigterm()
    expect refused_start("").lines().has(needs_an_option)
  })
}

test "a yard where no code has been used needs neither option" {
  scenarios.run(main, autostart: false, files: [("codes", three_codes)], () => {
    start_with(:neither)
    join("ann")
    for at, admission in [Admission.neither, :open, :invitations, :neither] {
      start_with(admission)
      log_in("back-{at}", "ann")
    }
  })
}

type Ending = sigterm | kill | power_loss
data Run { admission: Admission, has_newcomer: Bool, ending: Ending }
type Runs = List<Run> where it.size <= 6

test "whatever its history, a yard needs an option exactly if a code has been used" (runs: Runs) {
  codes = List.filled_by(runs.size, at => "Bronze2027n{at}")
  scenarios.run(main, autostart: false, files: [("codes", codes.join("\n"))], () => {
    var is_code_used = false
    for at, run in runs {
      if is_code_used and run.admission is :neither {
        expect refused_start("").lines().has(needs_an_option)
        continue
      }

      start_with(run.admission)
      if run.admission is :invitations {
        expect_turned_away("join vic tin and copper", not_invited)
        if run.has_newcomer {
          join_with("p{at}", codes[at])
          is_code_used = true
        }
      } else if run.has_newcomer {
        join("p{at}")
      }

      match run.ending {
        :sigterm => send_sigterm()
        :kill => kill()
        :power_loss => power_loss()
      }
    }
  })
}

// ## Commands

test "a player's slips are explained, and don't close the connection" {
  with_server(() => {
    join("ann")
    expect send("ann", "dance") == "No: that isn't a command. Try help."
    expect send("ann", "show").starts_with("No: write `show BELL` to ")
    expect send("ann", "show 1") == no_such_bell(1)
    expect send("ann", "{"x".repeat(600)} cast do") == "No: a line can have 512 bytes at most."
    expect send("ann", "\nbells") == "You keep no bells."

    reply = write_bytes("ann", "quit\n", 1s)
    expect reply.bytes() == "Goodbye.\n\n" and reply.is_closed()
  })
}

test "an action that can't be saved is refused" {
  with_server(() => {
    join("ann")
    set_disk_fault(:full)
    expect send("ann", "cast do") == "No: the yard can't record that now, so nothing was done."
    set_disk_fault(:ok)
    expect send("ann", "bells") == "You keep no bells."
  })
}

test "a quiet player stays until the yard closes, and a quiet stranger doesn't" {
  with_server(() => {
    join("ann")
    _ = receive("stranger")
    wait(3m)
    expect receive("stranger") == "You've been quiet too long. Goodbye."
    send_sigterm()
    expect receive("ann") == "The yard is closing. Your work is saved."
  })
}

test "a player has five minutes to finish a line, whether or not there's news" {
  minutes = each(4, 6)
  (has_news, keystroke) = (each(false, true), each("", " "))
  with_server(() => {
    join("ann")
    join("bo")
    var is_closed = write_bytes("ann", "bells", 1s).is_closed()
    for _ in 0..minutes {
      wait(1m)
      if has_news { _ = send("bo", "note yard hello") }
      is_closed = is_closed or write_bytes("ann", keystroke, 1s).is_closed()
    }

    expect is_closed == (minutes > 5)
  })
}

// ## News

test "others hear of a handover at once, and its receiver is reminded on coming back" {
  with_server(() => {
    join("bo")
    join_and_mount("ann")
    expect receive("bo") == "* ann casts bell 1, a rough do."

    expect send("ann", "note 1 mind the hum") == "Your note on bell 1 is pinned up."
    expect send("ann", "hand 1 bo") == handed_over(1, "bo")
    expect send("ann", "scrap 1") == not_yours
    expect receive("bo") == "* ann notes on bell 1: mind the hum\n\n* ann hands bell 1 to bo."
    expect knock("later", "login bo tin and copper").ends_with("\nBell 1 (do) is on bo's bench.")
  })
}

test "a bell's casting, leaving, adoption and scrapping are news to all but whoever did them" {
  by_ann =
    "* ann casts bell 1, a rough do.\n\n* ann leaves bell 1 in the yard, for anyone to finish."
  by_bo = "* bo adopts bell 1.\n\n* bo scraps bell 1."
  with_server(() => {
    for name in ["ann", "bo", "cy"] { join(name) }
    expect not send("ann", "cast do\nleave 1").contains("* ")
    expect receive("bo") == by_ann
    expect not send("bo", "adopt 1\nscrap 1").contains("* ")
    expect receive("ann") == by_bo and receive("bo") == ""
    expect receive("cy") == "{by_ann}\n\n{by_bo}"

    expect send("cy", "ring 1 2") == "No: bell 1 isn't in the tower."
    expect send("cy", "ring 2 1") == no_such_bell(2)
  })
}

test "news doesn't disturb a line that's half typed" {
  with_server(() => {
    join("ann")
    join("bo")
    _ = write_bytes("bo", "bel", 1s)
    _ = send("ann", "cast re")
    expect receive("bo") == "* ann casts bell 1, a rough re."
    expect send("bo", "ls") == "You keep no bells."
  })
}

// ## Greedy and slow callers

test "a player who floods the yard is made to rest, and others play on" {
  with_server(() => {
    join("ann")
    join("bo")
    replies = send("ann", "unmount\n".repeat(1000) + "cast do")
    expect replies.count(nothing_mounted) == 1000
    expect replies.ends_with(rest_a_while)
    expect send("ann", "bench shut") == rest_a_while
    expect send("ann", "bells") == "You keep no bells."
    expect send("bo", "cast do").starts_with("You break the mold")
  })
}

test "a player who stops reading holds nobody up" {
  with_server(() => {
    join("ann")
    join("deaf")
    for _ in 0..15 {
      expect send("ann", "note yard {"n".repeat(500)}\n".repeat(10)).count("pinned up") == 10
    }
  })
}
