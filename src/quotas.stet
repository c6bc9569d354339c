// How many bells a player may keep, and how much they may do in an hour.
import server/rate
import ./bell { BellId }
import ./player { Name }
import ./protocol { Action }
import ./refusal { Refusal }
import ./state { State, database }

const max_bells_kept = 5
const actions_per_player = rate.Rate { name: "actions", n: 1_000, per: 1h }
const adoptions_per_player = rate.Rate { name: "adoptions", n: 10, per: 1h }

// Call this before giving the player a bell.
pub fn check_room(state: State, player: Name) fails Refusal {
  if state.bells.count_by(it => it.keeper, player) >= max_bells_kept {
    fail Refusal.hands_full(player)
  }
}

// Counts an action toward its player's hour. A count can't be made inside a change, so call this
// before the change begins.
pub fn count_action(player: Name, action: Action) fails Refusal {
  if not rate.spend(actions_per_player, player, 1) { fail Refusal.needs_rest }
  if action is :adopt(id) { count_adoption(player, id) }
}

// A count can't be given back, so the other refusals are looked for first. One that's found here
// has to be final, or a bell that's left just afterward would go uncounted.
fn count_adoption(player: Name, id: BellId) {
  check_adoption(database.state(), player, id)
  if not rate.spend(adoptions_per_player, player, 1) { fail Refusal.adopted_ten }
}

// The change asks this again, because another change may have come after the count.
pub fn check_adoption(state: State, player: Name, id: BellId) fails Refusal {
  state.bell(id).check_left()
  check_room(state, player)
}
