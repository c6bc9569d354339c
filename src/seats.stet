// Which bell has each of the tower's seats.
import server/rules
import ./bell { BellId }
import ./casting { Casting }
import ./refusal { Refusal }
import ./scale { Note }
import ./state { State, database }
import ./tower

// Returns the bell that had the seat, if there was one.
pub fn clear_seat_for(edit state: State, id: BellId, offered: Casting) -> BellId? {
  // The seat is given up exactly when the ring is unfinished, and it's empty or this bell is truer.
  claim succeeds
    == (not tower.is_ring_finished(old state) and every other: BellId {
      if (old state).has_seat(other, offered.note) {
        (old state).bells.row(other) is some(rival) and offered.error() < rival.casting.error()
      }
    })

  // The seat is then empty.
  claim if succeeds {
    state.bells.rows_with(it => it.seat, offered.note.name).size() == 0
  }

  if tower.is_ring_finished(state) { fail Refusal.ring_finished }
  (sitting_id, sitting) = try state.seated(offered.note)
  (error, sitting_error) = (offered.error(), sitting.casting.error())
  if error >= sitting_error { fail Refusal.not_truer(id, error, sitting_id, sitting_error) }
  state.edit_bell(sitting_id, bell => bell.unseat())
  sitting_id
}

// ## Yards from before there were seats

// Call this before any player connects.
pub fn upgrade_old_yard() {
  if not database.state().predates_seats() { return }
  database.change(rules.no_caller(), (state, tx) => {
    tx.allow_when_full()
    seat_the_truest(edit state)
  })
}

fn seat_the_truest(edit state: State) {
  // It only takes bells from the gallery to their seats, and only in an old yard.
  claim every id: BellId {
    identical(state.bells.row(id), (old state).bells.row(id))
      or ((old state).predates_seats() and is_seated_from_gallery(old state, state, id))
  }

  // It leaves no two bells in one seat.
  claim if (old state).predates_seats() {
    every note: Note { state.bells.rows_with(it => it.seat, note.name).size() <= 1 }
  }

  if not state.predates_seats() { return }
  for done, note in Note.all {
    invariant every id: BellId {
      identical(state.bells.row(id), (old state).bells.row(id))
        or is_seated_from_gallery(old state, state, id)
    }

    invariant every id: BellId {
      every other: Note {
        if state.has_seat(id, other) { Int(other) < done }
      }
    }

    // The seat for this note is still empty, so filling it keeps this true.
    invariant no_seat_is_shared(state)

    id = truest_in_gallery(state, note) else continue
    _ = state.bells.update(id, bell => bell.seat_from_gallery())
  }

  prove every note: Note { state.bells.rows_with(it => it.seat, note.name).size() <= 1 } by {
    counts_one_at_most(state, note)
  }
}

spec fn no_seat_is_shared(state: State) -> Bool {
  every note: Note {
    every a: BellId {
      every b: BellId {
        if state.has_seat(a, note) and state.has_seat(b, note) { a == b }
      }
    }
  }
}

proof fn counts_one_at_most(state: State, note: Note) {
  require no_seat_is_shared(state)

  claim state.bells.rows_with(it => it.seat, note.name).size() <= 1

  spec ids = state.bells.rows_with(it => it.seat, note.name).keys()
  prove if ids.size > 1 {
    state.has_seat(ids[0], note) and state.has_seat(ids[1], note)
  }
}

spec fn is_seated_from_gallery(before: State, after: State, id: BellId) -> Bool {
  before.bells.row(id) is some(was)
    and after.bells.row(id) is some(bell)
    and was.place is :gallery
    and bell.place is :seat
    and bell.casting == was.casting
    and bell.tuners == was.tuners
}

// The lowest number wins a tie.
fn truest_in_gallery(state: State, note: Note) -> BellId? {
  claim if result is some(id) {
    state.bells.row(id) is some(bell) and bell.place is :gallery and bell.casting.note == note
  }

  var best: (Int, BellId)? = none
  for row in state.bells.all_by(it => it.in_gallery) {
    casting = row.value().casting
    if casting.note != note { continue }
    rank = (casting.error(), row.key())
    best = min(best else rank, rank)
  }

  (_, id) = try best
  id
}
