// Helpers for tests that play the game on a plain State, with no server.
import server/saved_state
import ./actions { Turn }
import ./bell { BellId }
import ./casting { Casting, Cut }
import ./player { Name, Player }
import ./protocol
import ./queries
import ./scale { Note }
import ./state { State }

pub data Game { state: State, now: Moment = Moment.epoch(), seed: Int = 1 }

pub fn Game.new(players: [Name] = ["ann", "bo"]) -> Game {
  var state = State {}
  for name in players { state.players.insert(name, Player("")) }
  Game { state }
}

pub fn broken_rule(before: State, after: State, player: Str, now: Moment) -> Text? {
  var tx = saved_state.fake_tx(player, now)
  saved_state.run_rules(before, after, edit tx)
  tx.broken_rule.map(failure => "{failure.text()}")
}

// Returns the reply to a line. As in the store, a refused action's edits are thrown away, and any
// other's have to keep `State.rules`.
pub fn Game.play(edit self, player: Name, line: Str) -> Text {
  match protocol.parse(line) {
    :query(query) => queries.run(@state, player, query)
    :action(action) => {
      var draft = copy @state
      reply = actions.run(edit draft, Turn { player, now: @now, seed: @seed }, action)
      expect broken_rule(@state, draft, player, @now) is none
      @state = draft
      reply
    }
    :quit => panic("only a connection can quit")
  }
}

pub fn Game.play_all(edit self, player: Name, lines: [Str]) {
  for line in lines { _ = @play(player, line) }
}

pub fn cuts_past_true(casting: Casting, slips: [Int; 6]) -> List<Cut> {
  casting.ideal_cuts().map(cut => Cut { ..cut, shavings: cut.shavings + slips[Int(cut.band)] })
}

// Casts and mounts a bell, and cuts each band as many shavings past true as `slips` says.
pub fn Game.make_bell(edit self, player: Name, note: Note, slips: [Int; 6]) -> BellId {
  id = @state.bells.size() + 1
  @play_all(player, ["cast {note.label}", "mount {id}"])
  for cut in cuts_past_true(@state.bell(id).casting, slips) {
    _ = @play(player, "cut {cut.band.name} {cut.shavings}")
  }

  id
}

pub fn Game.make_true_bell(edit self, player: Name, note: Note) -> BellId {
  @make_bell(player, note, [0; 6])
}
