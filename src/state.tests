// These tests break each rule in `State.rules` on purpose, which the commands never do.
import ./casting { Casting }
import ./playing { Game }

// Returns whether the rules allow this edit, after ann has cut bell 1 and hung bell 2.
fn is_allowed(make_edit: fn(edit State) fails Refusal) -> Bool {
  var game = Game()
  game.play_all("ann", ["cast do", "mount 1", "cut hip 2"])
  _ = game.make_true_bell("ann", :re)
  game.play_all("ann", ["offer 2", "mount 1"])

  var after = copy game.state, tx = saved_state.fake_tx("", game.now)
  make_edit(edit after)
  saved_state.run_rules(game.state, after, edit tx)
  tx.broken_rule is none
}

test "a bell can be moved, but not restored, recast or forgotten" {
  expect is_allowed(state => state.edit_bell(1, bell => bell.unmount("ann")))
  expect not is_allowed(state => state.bells.put(1, Bell(Casting.rough(:do, each(1, 2)), "ann")))
  expect not is_allowed(state => state.bells.remove(1))
}

test "a bell can't be taken down from the tower" {
  expect not is_allowed(state => state.bells.put(2, Bell(state.bell(2).casting, "ann")))
}

test "a player's password can't be replaced" {
  expect not is_allowed(state => state.players.put("ann", Player { password_hash: "mine" }))
}
