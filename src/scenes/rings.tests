// Competing for the tower's seats, and dedicating a finished ring.
import tasks
import server/scenarios { kill, power_loss, set_disk_fault, wait }
import ../casting { Casting }
import ../playing { Tuning }
import ../scale { Note }
import ./helpers { ask, join, receive, restart_for, send, set_clock, with_server }
import ./wording { empty_gallery, hoisted, no_rings, not_left, not_yours, ring_finished }

with scenarios

// Casts and mounts a bell, and cuts it to that tuning.
fn make_bell(connection: Str, id: Int, note: Note, tuning: Tuning = :exact) {
  _ = receive(connection)
  Random.below.answer_next(playing.ordinary_seed)
  expect send(connection, "cast {note.label}\nmount {id}").contains("Bell {id} turns on lathe")

  rough = Casting.rough(note, playing.ordinary_seed)
  cuts = playing.cuts_past_true(rough, tuning.slips())
  words = cuts.map(cut => "{cut.band.name} {cut.shavings}").join(" ")
  expect send(connection, "cut {words}").starts_with("Bronze")
}

fn offer_new(connection: Str, id: Int, note: Note, tuning: Tuning = :exact) -> Text {
  make_bell(connection, id, note, tuning)
  send(connection, "offer {id}")
}

fn hear_the_hour(connection: Str, time_of_day: Str) -> Text {
  _ = receive(connection)
  set_clock(time_of_day)
  wait(2s)
  receive(connection)
}

// ## Seats

test "when two true bells are offered for one seat at once, only one is seated" {
  names = ["ann", "bo"]
  with_server(() => {
    for i, name in names {
      join(name)
      make_bell(name, i + 1, :sol)
    }

    replies = simulate(only: [], () => tasks.map_index(2, i => send(names[i], "offer {i + 1}")))
    winner = replies.find_where(reply => reply.contains("is hoisted")) else panic("nobody won")
    loser = 1 - winner
    expect replies[loser].contains(
      "No: bell {loser + 1} is 0 pulses from true, and has to be truer than bell {winner + 1}, "
        + "which is 0."
    )

    expect ask(names[loser], "bells").starts_with("Bell {loser + 1} (sol) is with {names[loser]}")
    expect ask("ann", "tower").contains("sol: bell {winner + 1}, 0 pulses")
    expect ask("ann", "gallery") == empty_gallery
  })
}

test "whatever fails in an unseating, one bell has the seat and the other isn't lost" {
  with_server(() => {
    join("ann")
    _ = offer_new("ann", 1, :do, :shoulder_one_short)
    make_bell("ann", 2, :do)
    reply = simulate(() => send("ann", "offer 2"))

    power_loss()
    restart_for(["ann"])
    has_won = ask("ann", "bells") == "You keep no bells."
    expect not reply.starts_with(if has_won { "No:" } else { "Every tone" })
    expect ask("ann", "tower").contains("  do: bell {if has_won { 2 } else { 1 }},")
    expect ask("ann", "gallery").contains(if has_won { "Bell 1 (do)" } else { "is empty" })
  })
}

// ## Dedications

// Ann finishes a ring, and keeps bell 9, which is a truer re than the ring's.
fn with_finished_ring(scenario: fn()) {
  with_server(() => {
    set_clock("12:10:00")
    join("ann")
    for at, note in Note.all {
      _ = offer_new("ann", at + 1, note, if note is :re { :crown_one_short } else { :exact })
    }

    make_bell("ann", 9, :re)
    scenario()
  })
}

const first_ring = """
  Dedicated rings:
    Ring 1, on 2027-01-08 at 13:00 UTC: bells 1, 2, 3, 4, 5, 6, 7, 8, tuned by ann.
  """

test "whatever fails on the hour, a dedication is all or nothing, and happens once" {
  set_time_limit(120s)
  with_finished_ring(() => {
    heard = simulate(() => hear_the_hour("ann", "13:00:00"))

    power_loss()
    set_clock("13:06:00")
    restart_for(["ann"])
    is_dedicated = ask("ann", "rings") == first_ring
    expect is_dedicated or not heard.contains("It's 13:00")
    expect ask("ann", "tower")
      .starts_with(if is_dedicated { "Ring 2, with 0 of" } else { "Ring 1, with 8 of" })

    expect hear_the_hour("ann", "14:00:00").contains("is dedicated") == not is_dedicated
    expect ask("ann", "rings")
      == if is_dedicated { copy first_ring } else { first_ring.replace("13:00", "14:00") }
  })
}

test "an offer that races the dedication is refused, or begins the next ring" {
  set_time_limit(120s)
  delay = each(0ms, 500ms, 1s, 2s)
  with_finished_ring(() => {
    set_disk_fault(:slow(700ms))
    set_clock("13:00:00")
    wait(delay)
    var heard = simulate(only: [], () => send("ann", "offer 9"))
    wait(5s)
    heard += receive("ann")

    expect ask("ann", "rings") == first_ring and ask("ann", "gallery") == empty_gallery
    is_seated = ask("ann", "tower").contains("re: bell 9,")
    expect heard.contains(if is_seated { hoisted(9) } else { ring_finished })
  })
}

// ## One ring, from its first bell to its dedication

fn compete_for_the_first_seat() {
  expect offer_new("ann", 1, :do, :hip_one_short) == hoisted(1)
  expect ask("ann", "gallery") == empty_gallery
  expect ask("ann", "rings") == no_rings
  expect ask("ann", "tower").contains("\n  do: bell 1, 5 pulses from true, tuned by ann.\n")

  expect offer_new("bo", 2, :do, :shoulder_one_short) == "{hoisted(2)}\nBell 1 goes to the gallery."
  expect receive("ann")
    .ends_with("* bo hangs bell 2 (do) in the tower! Bell 1 goes to the gallery.")
  expect offer_new("cy", 3, :do, :crown_one_short)
    == "No: bell 3 is 3 pulses from true, and has to be truer than bell 2, which is 3."
  expect receive("ann") == "* cy casts bell 3, a rough do."
  expect ask("cy", "bells") == "Bell 3 (do) is with cy on lathe 1."
  expect ask("cy", "cut crown 1\noffer 3").ends_with("{hoisted(3)}\nBell 2 goes to the gallery.")
  expect ask("cy", "tower").contains("\n  do: bell 3, 0 pulses from true, tuned by cy.\n")
}

fn visit_the_gallery() {
  expect ask("ann", "gallery") == """
    In the gallery:
      Bell 2 (do) is in the gallery, tuned by bo.
      Bell 1 (do) is in the gallery, tuned by ann.
    """
  expect ask("ann", "adopt 1") == not_left
  for verb in ["mount", "scrap", "offer"] { expect ask("ann", "{verb} 1") == not_yours }

  expect ask("ann", "ring 1 2").ends_with("""
    ten seconds:
      240.0 Hz, 3 pulses: bell 1's prime is flat of bell 2's prime
      288.0 Hz, 3 pulses: bell 2's tierce is flat of bell 1's tierce
      360.0 Hz, 1 pulse: bell 2's quint is flat of bell 1's quint
      480.0 Hz, 1 pulse: bell 2's nominal is flat of bell 1's nominal
    """)
  expect ask("ann", "tower").ends_with("No two of them disagree.")
}

fn fill_the_seats_with_a_flat_ti() {
  for at, note in Note.all[1..] {
    tuning: Tuning = match note {
      :re => :crown_one_short
      :ti => :crown_one_past
      else => :exact
    }

    expect offer_new("bo", 4 + at, note, tuning) == hoisted(4 + at)
  }

  heard = hear_the_hour("ann", "13:00:00")
  expect heard.starts_with("* It's 13:00 UTC, and the tower plays its 8 bells:")
  expect heard.ends_with("seconds:\n  450.0 Hz, 1 pulse: bell 9's prime is flat of bell 5's quint")
  expect ask("ann", "rings") == no_rings
}

fn finish_the_ring() {
  expect offer_new("bo", 11, :ti) == "{hoisted(11)}\nBell 9 goes to the gallery."
  expect ask("bo", "tower").ends_with("\nThe ring is finished, and will be dedicated on the hour.")
  expect offer_new("ann", 12, :re, :hip_two_short)
    == "No: the tower finds these out of tolerance: tierce."
  for _ in 0..2 {
    expect ask("ann", "cut hip 1\noffer 12").ends_with(ring_finished)
  }
}

fn dedicate_after_an_outage() {
  set_clock("13:59:00")
  kill()
  set_clock("14:06:00")
  restart_for(["ann"])
  wait(2s)
  expect ask("ann", "tower").ends_with("will be dedicated on the hour.")

  heard = hear_the_hour("ann", "15:00:00")
  expect heard.starts_with("* It's 15:00 UTC, and the tower plays its 8 bells:")
  expect heard.ends_with("""
    No two of them disagree.
    Ring 1 is dedicated, with thanks to bo, cy. The tower is empty again.
    """)
}

const eight_empty_seats: Text = Note.all.map(note => "\n  {note.label}: empty.").join("")

fn begin_the_second_ring() {
  expect ask("ann", "rings") == """
    Dedicated rings:
      Ring 1, on 2027-01-08 at 15:00 UTC: bells 3, 4, 5, 6, 7, 8, 11, 10, tuned by bo, cy.
    """
  expect ask("ann", "show 3").starts_with("Bell 3 (do) is in dedicated ring 1, tuned by cy.\n")
  expect ask("ann", "tower") == "Ring 2, with 0 of its 8 seats filled:{eight_empty_seats}"
  expect ask("ann", "gallery") == """
    In the gallery:
      Bell 9 (ti) is in the gallery, tuned by bo.
      Bell 2 (do) is in the gallery, tuned by bo.
      Bell 1 (do) is in the gallery, tuned by ann.
    """
  expect ask("ann", "offer 12") == hoisted(12)
}

test "three players finish a ring, through crashes and a skipped hour" {
  with_server(() => {
    set_clock("12:10:00")
    for name in ["ann", "bo", "cy"] { join(name) }
    compete_for_the_first_seat()

    kill()
    restart_for(["ann", "bo"])
    visit_the_gallery()
    fill_the_seats_with_a_flat_ti()
    finish_the_ring()
    dedicate_after_an_outage()

    kill()
    set_clock("15:01:00")
    restart_for(["ann"])
    wait(5m)
    expect receive("ann") == "" and scenarios.count_files_containing("The hammers swing") == 0
    begin_the_second_ring()
  })
}
