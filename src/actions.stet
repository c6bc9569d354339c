// The commands that change the yard. Each edits a draft of the State, which is thrown away if the
// command is refused.
import ./bell { Bell }
import ./casting { Casting }
import ./player { Name }
import ./protocol { Action }
import ./refusal { Refusal }
import ./scale { Note }
import ./state { State }

const max_bells_kept = 5

// Who is acting and when. `seed` decides how a casting comes out.
pub data Turn { player: Name, now: Moment, seed: Int }

// Returns the reply.
pub fn run(edit state: State, turn: Turn, action: Action) -> Text fails Refusal {
  match action {
    :cast(note) => cast(edit state, turn, note)
  }
}

fn check_free_hand(state: State, player: Name) {
  if state.bells.count_by(it => it.keeper, player) >= max_bells_kept {
    fail Refusal.hands_full(player)
  }
}

fn cast(edit state: State, turn: Turn, note: Note) -> Text {
  check_free_hand(state, turn.player)
  id = state.bells.size() + 1  // Bells are never removed.
  state.bells.insert(id, Bell(Casting.rough(note, turn.seed), turn.player))
  "You break the mold off bell {id}, a rough {note.label}, and set it on your bench."
}
