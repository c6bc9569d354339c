// Adopting the bells that are left in the yard, at ten an hour.
import tasks
import server/scenarios { move_clock, set_disk_fault, wait, write_bytes }
import ./helpers { ask, join, join_and_mount, log_in, receive, send, set_clock, with_server }
import ./wording { adopted_ten, handed_over, no_such_bell, not_left, rest_a_while, wheeled }

with scenarios

// Ann has left so many bells in the yard, and vic and bo have joined.
fn with_bells_left(count: Int, scenario: fn()) {
  with_server(() => {
    join("ann")
    lines = List.filled_by(count, at => "cast do\nleave {at + 1}")
    expect send("ann", lines.join("\n")).count("You leave bell") == count
    join("vic")
    join("bo")
    scenario()
  })
}

fn adopt_and_scrap(connection: Str, id: Int) {
  expect ask(connection, "adopt {id}") == wheeled(id)
  expect send(connection, "scrap {id}").ends_with("is scrap.")
}

test "when two players adopt a bell at once, only one gets it" {
  with_server(() => {
    join_and_mount("ann")
    join("bo")
    _ = send("ann", "leave 1")
    replies = simulate(only: [], () => tasks.map(["ann", "bo"], at => send(at, "adopt 1")))
    expect replies.count(reply => reply.contains(wheeled(1))) == 1
    expect replies.count(reply => reply.contains(not_left)) == 1
  })
}

test "a player who has adopted ten bells has to leave the rest for an hour" {
  with_bells_left(12, () => {
    set_clock("10:30:00")
    expect ask("vic", "adopt 99") == no_such_bell(99)
    for id in 1..=10 { adopt_and_scrap("vic", id) }

    _ = receive("bo")
    log_in("twin", "vic")
    for connection in ["vic", "twin"] {
      expect send(connection, "adopt 11") == adopted_ten
      expect send(connection, "adopt 99") == no_such_bell(99)
    }

    expect receive("bo") == ""
    expect send("bo", "yard").ends_with("""
      Waiting for a keeper:
        Bell 12 (do) is in the yard, for anyone to adopt.
        Bell 11 (do) is in the yard, for anyone to adopt.
      """)
    expect send("bo", "adopt 12") == wheeled(12)
    expect send("bo", "hand 12 vic") == handed_over(12, "vic")

    wait(50m)
    expect ask("vic", "adopt 11") == adopted_ten
    wait(25m)
    expect ask("vic", "adopt 11") == wheeled(11)
  })
}

test "an adoption's other refusals come before the limit, and don't count toward it" {
  hands_full = "No: vic already keeps as many unfinished bells as anyone may."
  with_bells_left(11, () => {
    _ = send("ann", "cast do\nhand 12 vic")
    expect ask("vic", "scrap 12").ends_with("is scrap.")
    for first in [1, 6] {
      for id in first..first + 5 { expect send("vic", "adopt {id}") == wheeled(id) }
      expect send("vic", "adopt 11") == hands_full
      expect send("vic", "adopt 1") == not_left
      for id in first..first + 5 { _ = send("vic", "scrap {id}") }
    }

    expect send("vic", "adopt 11") == adopted_ten
  })
}

test "taking back your own bell is an adoption, and a refused one counts as a command" {
  with_server(() => {
    join("vic")
    expect send("vic", "cast do\nleave 1").contains("You leave bell 1")
    for _ in 0..10 {
      expect send("vic", "adopt 1") == wheeled(1)
      expect send("vic", "leave 1").starts_with("You leave bell 1")
    }

    for _ in 0..978 { expect send("vic", "adopt 1") == adopted_ten }
    for id in [1, 99] { expect send("vic", "adopt {id}") == rest_a_while }
  })
}

type Adopter = vic | bo
type Tries = Int where 1 <= it <= 12

// Pauses go by sevens of minutes, so that no sum of them falls at the very edge of an hour.
type Sevens = Int where 0 <= it <= 9

// After a pause, and a change of the date, a player comes on a new connection to adopt bells.
data Visit { who: Adopter, pause: Sevens, hours_moved: i8, tries: Tries, has_slips: Bool }
type Visits = List<Visit> where it.size <= 5

test "however they're spread, a player gets ten adoptions in an hour and no more" (visits: Visits) {
  set_time_limit(120s)
  with_bells_left(visits.sum(visit => visit.tries), () => {
    var adopted = List<(Adopter, MonotonicTime)>()
    for visit in visits {
      wait(7m * visit.pause, jumps: 2)
      move_clock(1h * Int(visit.hours_moved))
      log_in("visitor", visit.who.name)
      for _ in 0..visit.tries {
        if visit.has_slips {
          expect send("visitor", "adopt 99").contains(no_such_bell(99))
        }

        (id, now) = (adopted.size + 1, Clock.monotonic())
        recent = adopted.count(((who, time)) => who == visit.who and now - time < 1h)
        expect send("visitor", "adopt {id}\nscrap {id}")
          .contains(if recent < 10 { wheeled(id) } else { adopted_ten })
        if recent < 10 { adopted.push((visit.who, now)) }
      }

      scenarios.close("visitor")
    }
  })
}

test "a player whose connections race for the tenth adoption gets just one more bell" {
  with_bells_left(12, () => {
    for id in 1..=9 { adopt_and_scrap("vic", id) }
    for i in 0..3 { log_in("vic-{i}", "vic") }
    replies = simulate(only: [], () => tasks.map_index(3, i => send("vic-{i}", "adopt {10 + i}")))
    expect replies.count(reply => reply.starts_with("You wheel")) == 1
    expect replies.count(reply => reply == adopted_ten) == 2
    expect send("vic", "bells").count("Bell ") == 1
  })
}

test "an eleventh bell can't be adopted while its leaving is still being saved" {
  with_bells_left(10, () => {
    for id in 1..=10 { adopt_and_scrap("vic", id) }
    _ = ask("ann", "cast do")
    _ = receive("vic")
    set_disk_fault(:slow(4s))
    expect write_bytes("ann", "leave 11\n", 100ms).bytes().is_empty()
    expect send("vic", "adopt 11").starts_with("No:")
    wait(10s)
    expect ask("vic", "show 11").starts_with("Bell 11 (do) is in the yard")
  })
}
