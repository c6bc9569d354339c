// These tests run the real main on a simulated network, disk and clock.
import tasks
import server/scenarios {
  kill, move_clock, power_loss, send_sigterm, set_disk_fault, wait, write_bytes,
}
import ./casting { Casting }
import ./playing
import ./scale { Note }
import ./scenes/helpers {
  Admission, ask, expect_turned_away, join, join_and_mount, join_with, knock, log_in, receive,
  refused_start, restart_for, send, set_clock, start_with, three_codes, with_invitations,
  with_server,
}
import ./scenes/wording {
  empty_gallery, handed_over, hoisted, needs_an_option, no_rings, no_such_bell, not_invited,
  not_left, not_yours, nothing_mounted, rest_a_while, ring_finished,
}

with scenarios

// ## Starting a yard that's by invitation

test "a yard where a code has been used doesn't start if --invitations is forgotten" {
  with_invitations(() => {
    join_with("ann", "Bronze2027a")
    kill()
    expect refused_start("").lines().has(needs_an_option)

    scenarios.write_file("codes", "")
    restart_for(["ann"])
  })
}

test "no yard starts with both --invitations and --open" {
  with_invitations(() => {
    if each(false, true) { join_with("ann", "Bronze2027a") }
    kill()
    expect refused_start("--open --invitations codes")
      .contains("--invitations and --open can't be given together")
  })
}

test "--open lets anyone join, for that run only" {
  with_invitations(() => {
    join_with("ann", "Bronze2027a")
    start_with(:open)
    expect receive("vic").contains("\n  join NAME PASSWORD ")
    expect send("vic", "join vic tin and copper").starts_with("Welcome, vic.")
    send_sigterm()
    expect refused_start("").lines().has(needs_an_option)
  })
}

test "a yard where no code has been used needs neither option" {
  scenarios.run(main, autostart: false, files: [("codes", three_codes)], () => {
    start_with(:neither)
    join("ann")
    for at, admission in [Admission.neither, :open, :invitations, :neither] {
      start_with(admission)
      log_in("back-{at}", "ann")
    }
  })
}

type Ending = sigterm | kill | power_loss
data Run { admission: Admission, has_newcomer: Bool, ending: Ending }
type Runs = List<Run> where it.size <= 6

test "whatever its history, a yard needs an option exactly if a code has been used" (runs: Runs) {
  codes = List.filled_by(runs.size, at => "Bronze2027n{at}")
  scenarios.run(main, autostart: false, files: [("codes", codes.join("\n"))], () => {
    var is_code_used = false
    for at, run in runs {
      if is_code_used and run.admission is :neither {
        expect refused_start("").lines().has(needs_an_option)
        continue
      }

      start_with(run.admission)
      if run.admission is :invitations {
        expect_turned_away("join vic tin and copper", not_invited)
        if run.has_newcomer {
          join_with("p{at}", codes[at])
          is_code_used = true
        }
      } else if run.has_newcomer {
        join("p{at}")
      }

      match run.ending {
        :sigterm => send_sigterm()
        :kill => kill()
        :power_loss => power_loss()
      }
    }
  })
}

// ## Commands

test "a player's slips are explained, and don't close the connection" {
  with_server(() => {
    join("ann")
    expect send("ann", "dance") == "No: that isn't a command. Try help."
    expect send("ann", "show").starts_with("No: write `show BELL` to ")
    expect send("ann", "show 1") == no_such_bell(1)
    expect send("ann", "{"x".repeat(600)} cast do") == "No: a line can have 512 bytes at most."
    expect send("ann", "\nbells") == "You keep no bells."

    reply = write_bytes("ann", "quit\n", 1s)
    expect reply.bytes() == "Goodbye.\n\n" and reply.is_closed()
  })
}

test "an action that can't be saved is refused" {
  with_server(() => {
    join("ann")
    set_disk_fault(:full)
    expect send("ann", "cast do") == "No: the yard can't record that now, so nothing was done."
    set_disk_fault(:ok)
    expect send("ann", "bells") == "You keep no bells."
  })
}

test "a quiet player stays until the yard closes, and a quiet stranger doesn't" {
  with_server(() => {
    join("ann")
    _ = receive("stranger")
    wait(3m)
    expect receive("stranger") == "You've been quiet too long. Goodbye."
    send_sigterm()
    expect receive("ann") == "The yard is closing. Your work is saved."
  })
}

test "a player has five minutes to finish a line, whether or not there's news" {
  minutes = each(4, 6)
  (has_news, keystroke) = (each(false, true), each("", " "))
  with_server(() => {
    join("ann")
    join("bo")
    var is_closed = write_bytes("ann", "bells", 1s).is_closed()
    for _ in 0..minutes {
      wait(1m)
      if has_news { _ = send("bo", "note yard hello") }
      is_closed = is_closed or write_bytes("ann", keystroke, 1s).is_closed()
    }

    expect is_closed == (minutes > 5)
  })
}

// ## News

test "others hear of a handover at once, and its receiver is reminded on coming back" {
  with_server(() => {
    join("bo")
    join_and_mount("ann")
    expect receive("bo") == "* ann casts bell 1, a rough do."

    expect send("ann", "note 1 mind the hum") == "Your note on bell 1 is pinned up."
    expect send("ann", "hand 1 bo") == handed_over(1, "bo")
    expect send("ann", "scrap 1") == not_yours
    expect receive("bo") == "* ann notes on bell 1: mind the hum\n\n* ann hands bell 1 to bo."
    expect knock("later", "login bo tin and copper").ends_with("\nBell 1 (do) is on bo's bench.")
  })
}

test "a bell's casting, leaving, adoption and scrapping are news to all but whoever did them" {
  by_ann =
    "* ann casts bell 1, a rough do.\n\n* ann leaves bell 1 in the yard, for anyone to finish."
  by_bo = "* bo adopts bell 1.\n\n* bo scraps bell 1."
  with_server(() => {
    for name in ["ann", "bo", "cy"] { join(name) }
    expect not send("ann", "cast do\nleave 1").contains("* ")
    expect receive("bo") == by_ann
    expect not send("bo", "adopt 1\nscrap 1").contains("* ")
    expect receive("ann") == by_bo and receive("bo") == ""
    expect receive("cy") == "{by_ann}\n\n{by_bo}"

    expect send("cy", "ring 1 2") == "No: bell 1 isn't in the tower."
    expect send("cy", "ring 2 1") == no_such_bell(2)
  })
}

test "news doesn't disturb a line that's half typed" {
  with_server(() => {
    join("ann")
    join("bo")
    _ = write_bytes("bo", "bel", 1s)
    _ = send("ann", "cast re")
    expect receive("bo") == "* ann casts bell 1, a rough re."
    expect send("bo", "ls") == "You keep no bells."
  })
}

// ## The hours

test "everyone hears the tower once an hour, and a restart doesn't repeat it" {
  with_server(() => {
    join("ann")
    join("bo")
    next_hour = (Clock.now() + 1s).round_up(1h)
    move_clock(next_hour - Clock.now() - 10s)
    expect receive("ann") == ""
    wait(10s)
    heard = receive("ann")
    expect heard.starts_with("* It's ") and heard.count("empty tower") == 1
    expect receive("bo") == heard

    power_loss()
    restart_for(["ann"])
    wait(58m)
    expect receive("ann") == ""
    wait(3m)
    expect receive("ann").count("empty tower") == 1
  })
}

test "an hour that can't be saved is played as soon as it can be, unless that's too late" {
  (outage, plays) = each((4m, 1), (6m, 0))
  with_server(() => {
    join("ann")
    set_disk_fault(:full)
    move_clock((Clock.now() + 1s).round_up(1h) - Clock.now())
    wait(outage)
    expect receive("ann") == ""
    set_disk_fault(:ok)
    wait(9m)
    expect receive("ann").count("* It's ") == plays

    wait(55m)
    expect receive("ann").count("* It's ") == 1
  })
}

// ## Seats and rings

// Casts and mounts a bell, and cuts it to be so many pulses sharp in each tone.
fn make_bell(connection: Str, id: Int, note: Note, sharpness: [Int; 5] = [0; 5]) {
  _ = receive(connection)
  Random.below.answer_next(playing.ordinary_seed)
  expect send(connection, "cast {note.label}\nmount {id}").contains("Bell {id} turns on lathe")

  rough = Casting.rough(note, playing.ordinary_seed)
  cuts = playing.cuts_past_true(rough, playing.slips_for(sharpness))
  words = cuts.map(cut => "{cut.band.name} {cut.shavings}").join(" ")
  expect send(connection, "cut {words}").starts_with("Bronze")
}

fn offer_new(connection: Str, id: Int, note: Note, sharpness: [Int; 5] = [0; 5]) -> Text {
  make_bell(connection, id, note, sharpness)
  send(connection, "offer {id}")
}

fn compete_for_the_first_seat() {
  expect offer_new("ann", 1, :do, [0, 0, 3, 1, 1]) == hoisted(1)
  expect ask("ann", "gallery") == empty_gallery
  expect ask("ann", "rings") == no_rings
  expect ask("ann", "tower").contains("\n  do: bell 1, 5 pulses from true, tuned by ann.\n")

  expect offer_new("bo", 2, :do, [0, 3, 0, 0, 0]) == "{hoisted(2)}\nBell 1 goes to the gallery."
  expect receive("ann")
    .ends_with("* bo hangs bell 2 (do) in the tower! Bell 1 goes to the gallery.")
  expect offer_new("cy", 3, :do, [2, 1, 0, 0, 0])
    == "No: bell 3 is 3 pulses from true, and has to be truer than bell 2, which is 3."
  expect receive("ann") == "* cy casts bell 3, a rough do."
  expect ask("cy", "bells") == "Bell 3 (do) is with cy on lathe 1."
  expect ask("cy", "cut crown 1\noffer 3").ends_with("{hoisted(3)}\nBell 2 goes to the gallery.")
  expect ask("cy", "tower").contains("\n  do: bell 3, 0 pulses from true, tuned by cy.\n")
}

fn visit_the_gallery() {
  expect ask("ann", "gallery") == """
    In the gallery:
      Bell 2 (do) is in the gallery, tuned by bo.
      Bell 1 (do) is in the gallery, tuned by ann.
    """
  expect ask("ann", "adopt 1") == not_left
  for verb in ["mount", "scrap", "offer"] { expect ask("ann", "{verb} 1") == not_yours }

  expect ask("ann", "ring 1 2").ends_with("""
    ten seconds:
      240.0 Hz, 3 pulses: bell 1's prime is flat of bell 2's prime
      288.0 Hz, 3 pulses: bell 2's tierce is flat of bell 1's tierce
      360.0 Hz, 1 pulse: bell 2's quint is flat of bell 1's quint
      480.0 Hz, 1 pulse: bell 2's nominal is flat of bell 1's nominal
    """)
  expect ask("ann", "tower").ends_with("No two of them disagree.")
}

fn fill_the_seats_with_a_flat_ti() {
  for at, note in Note.all[1..] {
    sharpness = match note {
      :re => [2, 1, 0, 0, 0]
      :ti => [-1, -1, 0, 0, 0]
      else => [0; 5]
    }

    expect offer_new("bo", 4 + at, note, sharpness) == hoisted(4 + at)
  }

  heard = hear_the_hour("ann", "13:00:00")
  expect heard.starts_with("* It's 13:00 UTC, and the tower plays its 8 bells:")
  expect heard.ends_with("seconds:\n  450.0 Hz, 1 pulse: bell 9's prime is flat of bell 5's quint")
  expect ask("ann", "rings") == no_rings
}

fn hear_the_hour(connection: Str, time_of_day: Str) -> Text {
  _ = receive(connection)
  set_clock(time_of_day)
  wait(2s)
  receive(connection)
}

fn finish_the_ring() {
  expect offer_new("bo", 11, :ti) == "{hoisted(11)}\nBell 9 goes to the gallery."
  expect ask("bo", "tower").ends_with("\nThe ring is finished, and will be dedicated on the hour.")
  expect offer_new("ann", 12, :re, [0, 1, 6, 2, 2])
    == "No: the tower finds these out of tolerance: tierce."
  for _ in 0..2 {
    expect ask("ann", "cut hip 1\noffer 12").ends_with(ring_finished)
  }
}

fn dedicate_after_an_outage() {
  set_clock("13:59:00")
  kill()
  set_clock("14:06:00")
  restart_for(["ann"])
  wait(2s)
  expect ask("ann", "tower").ends_with("will be dedicated on the hour.")

  heard = hear_the_hour("ann", "15:00:00")
  expect heard.starts_with("* It's 15:00 UTC, and the tower plays its 8 bells:")
  expect heard.ends_with("""
    No two of them disagree.
    Ring 1 is dedicated, with thanks to bo, cy. The tower is empty again.
    """)
}

fn begin_the_second_ring() {
  expect ask("ann", "rings") == """
    Dedicated rings:
      Ring 1, on 2027-01-08 at 15:00 UTC: bells 3, 4, 5, 6, 7, 8, 11, 10, tuned by bo, cy.
    """
  expect ask("ann", "show 3").starts_with("Bell 3 (do) is in dedicated ring 1, tuned by cy.\n")
  expect ask("ann", "tower") == "Ring 2, with 0 of its 8 seats filled:{eight_empty_seats}"
  expect ask("ann", "gallery") == """
    In the gallery:
      Bell 9 (ti) is in the gallery, tuned by bo.
      Bell 2 (do) is in the gallery, tuned by bo.
      Bell 1 (do) is in the gallery, tuned by ann.
    """
  expect ask("ann", "offer 12") == hoisted(12)
}

const eight_empty_seats: Text = Note.all.map(note => "\n  {note.label}: empty.").join("")

test "three players finish a ring, through crashes and a skipped hour" {
  with_server(() => {
    set_clock("12:10:00")
    for name in ["ann", "bo", "cy"] { join(name) }
    compete_for_the_first_seat()

    kill()
    restart_for(["ann", "bo"])
    visit_the_gallery()
    fill_the_seats_with_a_flat_ti()
    finish_the_ring()
    dedicate_after_an_outage()

    kill()
    set_clock("15:01:00")
    restart_for(["ann"])
    wait(5m)
    expect receive("ann") == "" and scenarios.count_files_containing("The hammers swing") == 0
    begin_the_second_ring()
  })
}

test "when two true bells are offered for one seat at once, only one is seated" {
  names = ["ann", "bo"]
  with_server(() => {
    for i, name in names {
      join(name)
      make_bell(name, i + 1, :sol)
    }

    replies = simulate(only: [], () => tasks.map_index(2, i => send(names[i], "offer {i + 1}")))
    winner = replies.find_where(reply => reply.contains("is hoisted")) else panic("nobody won")
    loser = 1 - winner
    expect replies[loser].contains(
      "No: bell {loser + 1} is 0 pulses from true, and has to be truer than bell {winner + 1}, "
        + "which is 0."
    )

    expect ask(names[loser], "bells").starts_with("Bell {loser + 1} (sol) is with {names[loser]}")
    expect ask("ann", "tower").contains("sol: bell {winner + 1}, 0 pulses")
    expect ask("ann", "gallery") == empty_gallery
  })
}

test "whatever fails in an unseating, one bell has the seat and the other isn't lost" {
  with_server(() => {
    join("ann")
    _ = offer_new("ann", 1, :do, [0, 3, 0, 0, 0])
    make_bell("ann", 2, :do)
    reply = simulate(() => send("ann", "offer 2"))

    power_loss()
    restart_for(["ann"])
    has_won = ask("ann", "bells") == "You keep no bells."
    expect not reply.starts_with(if has_won { "No:" } else { "Every tone" })
    expect ask("ann", "tower").contains("  do: bell {if has_won { 2 } else { 1 }},")
    expect ask("ann", "gallery").contains(if has_won { "Bell 1 (do)" } else { "is empty" })
  })
}

// Ann finishes a ring, and keeps bell 9, which is a truer re than the ring's.
fn with_finished_ring(scenario: fn()) {
  with_server(() => {
    set_clock("12:10:00")
    join("ann")
    for at, note in Note.all {
      _ = offer_new("ann", at + 1, note, if note is :re { [2, 1, 0, 0, 0] } else { [0; 5] })
    }

    make_bell("ann", 9, :re)
    scenario()
  })
}

const first_ring = """
  Dedicated rings:
    Ring 1, on 2027-01-08 at 13:00 UTC: bells 1, 2, 3, 4, 5, 6, 7, 8, tuned by ann.
  """

test "whatever fails on the hour, a dedication is all or nothing, and happens once" {
  set_time_limit(120s)
  with_finished_ring(() => {
    heard = simulate(() => hear_the_hour("ann", "13:00:00"))

    power_loss()
    set_clock("13:06:00")
    restart_for(["ann"])
    is_dedicated = ask("ann", "rings") == first_ring
    expect is_dedicated or not heard.contains("It's 13:00")
    expect ask("ann", "tower")
      .starts_with(if is_dedicated { "Ring 2, with 0 of" } else { "Ring 1, with 8 of" })

    expect hear_the_hour("ann", "14:00:00").contains("is dedicated") == not is_dedicated
    expect ask("ann", "rings")
      == if is_dedicated { copy first_ring } else { first_ring.replace("13:00", "14:00") }
  })
}

test "an offer that races the dedication is refused, or begins the next ring" {
  set_time_limit(120s)
  delay = each(0ms, 500ms, 1s, 2s)
  with_finished_ring(() => {
    set_disk_fault(:slow(700ms))
    set_clock("13:00:00")
    wait(delay)
    var heard = simulate(only: [], () => send("ann", "offer 9"))
    wait(5s)
    heard += receive("ann")

    expect ask("ann", "rings") == first_ring and ask("ann", "gallery") == empty_gallery
    is_seated = ask("ann", "tower").contains("re: bell 9,")
    expect heard.contains(if is_seated { hoisted(9) } else { ring_finished })
  })
}

// ## Greedy and slow callers

test "a player who floods the yard is made to rest, and others play on" {
  with_server(() => {
    join("ann")
    join("bo")
    replies = send("ann", "unmount\n".repeat(1000) + "cast do")
    expect replies.count(nothing_mounted) == 1000
    expect replies.ends_with(rest_a_while)
    expect send("ann", "bench shut") == rest_a_while
    expect send("ann", "bells") == "You keep no bells."
    expect send("bo", "cast do").starts_with("You break the mold")
  })
}

test "a player who stops reading holds nobody up" {
  with_server(() => {
    join("ann")
    join("deaf")
    for _ in 0..15 {
      expect send("ann", "note yard {"n".repeat(500)}\n".repeat(10)).count("pinned up") == 10
    }
  })
}
