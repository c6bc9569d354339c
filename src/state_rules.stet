// The rules that each change to the State has to follow. Each is proved of every change that the
// program can make, and is checked again on every save.
//
// The proof leans on these claims elsewhere:
// - `State.seated` says which bell has a seat. `seats_hold_one`, `tower_decides` and
//   `dedicated_when_due` aren't proved without that.
// - `rings.dedicate` says what becomes of each bell, which `dedicated_when_due` needs too.
// - `actions.offer` says that its bell has the seat to itself, as a hint for `seats_hold_one`. That
//   needs the claim that `seats.clear_seat_for` leaves the seat empty.
//
// All the commands in `actions.run` are proved in one long search, which a harmless edit can upset.
// So if several rules fail at once while the tests pass, try the edit in another shape, or give the
// command a claim as `offer` has. A claim on `run` itself has been tried, and broke four rules.
part of state

import ./casting { Band }
import ./tower

// A change that breaks several rules is reported under the first.
pub State is saved_state.Stored {
  fn rules(before: State, after: State, edit tx: saved_state.Tx) {
    // Players
    names_ok = tx.keeps_rule("nobody takes over a player's name", names_are_kept(before, after))
    proved require names_ok

    codes_ok = tx.keeps_rule("no code makes two players", codes_work_once(before, after))
    proved require codes_ok

    owners_ok = tx.keeps_rule(
      "only its owner can shut or open a bench",
      owners_decide(before, after, tx.user_id),
    )
    proved require owners_ok

    // Bells
    new_bells_ok = tx.keeps_rule("a new bell is uncut", starts_uncut(before, after))
    proved require new_bells_ok

    metal_ok = tx.keeps_rule("removed metal never returns", metal_stays_off(before, after))
    proved require metal_ok

    keepers_ok = tx.keeps_rule(
      "only its keeper can cut or move a bell",
      keepers_decide(before, after, tx.user_id, tx.now),
    )
    proved require keepers_ok

    handovers_ok =
      tx.keeps_rule("no bell is handed to a shut bench", shut_means_shut(before, after, tx.user_id))
    proved require handovers_ok

    // The tower
    accepted_ok =
      tx.keeps_rule("an accepted bell is never lost, cut or kept", accepted_for_good(before, after))
    proved require accepted_ok

    seats_ok = tx.keeps_rule("a seat holds one bell at most", seats_hold_one(before, after))
    proved require seats_ok

    moves_ok = tx.keeps_rule("only the tower moves its bells", tower_decides(before, after))
    proved require moves_ok

    old_rings_ok = tx.keeps_rule("a dedicated ring never changes", rings_are_fixed(before, after))
    proved require old_rings_ok

    dedication_ok = tx.keeps_rule(
      "the next hour dedicates a finished ring, and no other",
      dedicated_when_due(before, after),
    )
    proved require dedication_ok
  }
}

// ## Players

fn names_are_kept(before: State, after: State) -> Bool {
  after.players.all_changes(before.players, (_, earlier, later) => {
    was = earlier else return true
    later is some(player) and player.has_account_of(was)
  })
}

// By the rule above, a player who has joined keeps their code for good.
fn codes_work_once(before: State, after: State) -> Bool {
  after.players.all_changes(before.players, (_, earlier, later) => {
    code = later?.code else return true
    earlier is not none or after.players.count_by(it => it.code, code) == 1
  })
}

fn owners_decide(before: State, after: State, player: Str) -> Bool {
  after.players.all_changes(before.players, (name, earlier, later) => {
    name == player or later?.bench == (earlier?.bench else :open)
  })
}

// ## Bells

// Any uncut casting can be made true, as `uncut_can_be_made_true` proves.
fn starts_uncut(before: State, after: State) -> Bool {
  after.bells.all_changes(before.bells, (_, earlier, later) => {
    bell = later else return true
    earlier is not none or Band.all.all(band => bell.casting.shaved(band) == 0)
  })
}

fn metal_stays_off(before: State, after: State) -> Bool {
  after.bells.all_changes(before.bells, (_, earlier, later) => {
    was = earlier else return true
    later is some(bell) and bell.casting.is_cut_from(was.casting)
  })
}

fn keepers_decide(before: State, after: State, player: Str, now: Moment) -> Bool {
  after.bells.all_changes(before.bells, (_, earlier, later) => {
    was = earlier else return true
    later is some(bell) and may_change(player, now, was, bell)
  })
}

// Whether this player may turn the bell `was` into `bell`. It calls none of Bell's own checks, so
// that a slip in one of those isn't repeated here.
fn may_change(player: Str, now: Moment, was: Bell, bell: Bell) -> Bool {
  match was.place {
    :bench(keeper) => keeper == player
    :lathe(keeper, mount) => keeper == player
      or (now - mount.last_used >= 30m
        and is_only_moved(was, bell)
        and bell.place == :bench(keeper))
    :yard => is_only_moved(was, bell) and bell.place is :bench(adopter) and adopter == player
    :scrap_heap => false
    :gallery | :seat | :dedicated(_) => true  // `tower_allows` says where these may go.
  }
}

fn is_only_moved(was: Bell, bell: Bell) -> Bool {
  bell.casting == was.casting and bell.tuners == was.tuners
}

fn shut_means_shut(before: State, after: State, player: Str) -> Bool {
  after.bells.all_changes(before.bells, (_, earlier, later) => {
    keeper = later?.keeper() else return true
    is_handed_over = keeper != player and earlier?.keeper() != keeper
    not is_handed_over or before.players.get(keeper)?.bench != Bench.shut
  })
}

// ## The tower

fn accepted_for_good(before: State, after: State) -> Bool {
  after.bells.all_changes(before.bells, (_, earlier, later) => {
    was = earlier else return true
    not was.place.is_accepted()
      or (later is some(bell) and bell.place.is_accepted() and is_only_moved(was, bell))
  })
}

fn seats_hold_one(before: State, after: State) -> Bool {
  after.bells.all_changes(before.bells, (_, _, later) => {
    bell = later else return true
    bell.place is not :seat or after.bells.count_by(it => it.seat, bell.casting.note.name) == 1
  })
}

fn tower_decides(before: State, after: State) -> Bool {
  after.bells.all_changes(before.bells, (_, earlier, later) => {
    bell = later else return earlier is none
    was = earlier else return not bell.place.is_accepted()
    tower_allows(before, after, was, bell)
  })
}

// Whether the bell `was` may go where `bell` is, as far as the tower is concerned.
fn tower_allows(before: State, after: State, was: Bell, bell: Bell) -> Bool {
  match (was.place, bell.place) {
    (:seat, :gallery) => after.seated(was.casting.note) is some((_, heir))
      and heir.casting.error() < was.casting.error()
      and not tower.is_ring_finished(before)
    (:seat, :dedicated(ring)) =>
      ring == before.current_ring() and after.rings.has(ring) and not before.rings.has(ring)
    (:gallery, :seat) => before.predates_seats()
    (_, :seat) => was.keeper() is not none
    else => not was.place.is_accepted() and not bell.place.is_accepted()
  }
}

fn rings_are_fixed(before: State, after: State) -> Bool {
  after.rings.all_old_rows(before.rings, _ => false)
}

fn dedicated_when_due(before: State, after: State) -> Bool {
  is_ring_due = after.last_hour_played != before.last_hour_played and tower.is_ring_finished(before)
  if is_ring_due {
    after.rings.size() == before.rings.size() + 1
      and after.rings.get(before.current_ring())?.hour == after.last_hour_played
      and after.are_seats_empty()
  } else {
    after.rings.size() == before.rings.size()
  }
}
