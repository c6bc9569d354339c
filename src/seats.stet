// Which bell has each of the tower's seats.
import server/rules
import ./bell { BellId }
import ./casting { Casting }
import ./refusal { Refusal }
import ./scale { Note }
import ./state { State, database }
import ./tower

// Returns the bell that had the seat, if there was one.
pub fn clear_seat_for(edit state: State, id: BellId, offered: Casting) -> BellId? {
  if tower.is_ring_finished(state) { fail Refusal.ring_finished }
  (sitting_id, sitting) = try state.seated(offered.note)
  (error, sitting_error) = (offered.error(), sitting.casting.error())
  if error >= sitting_error { fail Refusal.not_truer(id, error, sitting_id, sitting_error) }
  state.edit_bell(sitting_id, bell => bell.unseat())
  sitting_id
}

// ## Yards from before there were seats

// Call this before any player connects.
pub fn upgrade_old_yard() {
  if not database.state().predates_seats() { return }
  database.change(rules.no_caller(), (state, tx) => {
    tx.allow_when_full()
    seat_the_truest(edit state)
  })
}

fn seat_the_truest(edit state: State) {
  if not state.predates_seats() { return }
  for note in Note.all {
    id = truest_in_gallery(state, note) else continue
    _ = state.bells.update(id, bell => bell.seat_from_gallery())
  }
}

// The lowest number wins a tie.
fn truest_in_gallery(state: State, note: Note) -> BellId? {
  var best: (Int, BellId)? = none
  for row in state.bells.all_by(it => it.in_gallery) {
    casting = row.value().casting
    if casting.note != note { continue }
    rank = (casting.error(), row.key())
    best = min(best else rank, rank)
  }

  (_, id) = try best
  id
}
