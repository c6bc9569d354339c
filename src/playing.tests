// Helpers for tests that play the game on a plain State, with no server.
import server/saved_state
import ./actions { Turn }
import ./bell { BellId }
import ./casting { Band, Casting, Cut }
import ./hours
import ./player { Name, Player }
import ./protocol
import ./queries
import ./scale { Note, Tone, posted_pitch }
import ./state { State }

pub data Game { state: State, now: Moment = Moment.epoch(), seed: Int = 1 }

pub fn Game.new(players: [Name] = ["ann", "bo"]) -> Game {
  var state = State {}
  for name in players { state.players.insert(name, Player("")) }
  Game { state }
}

pub fn broken_rule(before: State, after: State, player: Str, now: Moment) -> Text? {
  var tx = saved_state.fake_tx(player, now)
  saved_state.run_rules(before, after, edit tx)
  tx.broken_rule.map(failure => "{failure.text()}")
}

// Returns the reply to a line. As in the store, a refused action's edits are thrown away, and any
// other's have to keep `State.rules`.
pub fn Game.play(edit self, player: Name, line: Str) -> Text {
  match protocol.parse(line) {
    :query(query) => queries.run(@state, player, query)
    :action(action) => {
      var draft = copy @state
      reply = actions.run(edit draft, Turn { player, now: @now, seed: @seed }, action)
      expect broken_rule(@state, draft, player, @now) is none
      @state = draft
      reply
    }
    :quit => panic("only a connection can quit")
  }
}

pub fn Game.play_all(edit self, player: Name, lines: [Str]) {
  for line in lines { _ = @play(player, line) }
}

// Moves the clock, lets the tower play if it's due, and returns what everyone hears.
pub fn Game.let_tower_play(edit self, now: Moment) -> Text {
  before = copy @state
  @now = now
  hours.play_if_due(edit @state, now)
  expect broken_rule(before, @state, "", now) is none
  @state.news.since(before.news.latest, "ann").trim_end()
}

pub fn cuts_past_true(casting: Casting, slips: [Int; 6]) -> List<Cut> {
  casting.ideal_cuts().map(cut => Cut { ..cut, shavings: cut.shavings + slips[Int(cut.band)] })
}

// Casts and mounts a bell, and cuts each band as many shavings past true as `slips` says.
pub fn Game.make_bell(edit self, player: Name, note: Note, slips: [Int; 6]) -> BellId {
  id = @state.bells.size() + 1
  @play_all(player, ["cast {note.label}", "mount {id}"])
  for cut in cuts_past_true(@state.bell(id).casting, slips) {
    _ = @play(player, "cut {cut.band.name} {cut.shavings}")
  }

  id
}

pub fn Game.make_true_bell(edit self, player: Name, note: Note) -> BellId {
  @make_bell(player, note, [0; 6])
}

// This seed's metal is so near to ordinary that a slip moves the tones as the guide's chart says.
pub const ordinary_seed = 111

// This seed's crown is 15.7 mm thick, its hip 20.0 and its lip 7.5. The crown is true at 13.5.
pub const measured_seed = 63_447

// Finds the slips that leave a casting from that seed this many pulses sharp in each tone.
pub fn slips_for(sharpness: [Int; 5]) -> [Int; 6] {
  for band in Band.all {
    for slip in -2..=2 {
      var slips = [0; 6], trial = Casting.rough(:do, ordinary_seed)
      slips[Int(band)] = slip
      trial.shave(cuts_past_true(trial, slips))
      if Tone.all.all(tone => trial.pitch(tone) == posted_pitch(:do, tone) + sharpness[Int(tone)]) {
        return slips
      }
    }
  }

  panic("no slip in one band gives those tones")
}

pub fn Game.make_sharp_bell(edit self, player: Name, note: Note, sharpness: [Int; 5]) -> BellId {
  @seed = ordinary_seed
  @make_bell(player, note, slips_for(sharpness))
}

// Makes a bell that's so many pulses sharp in each tone, and returns the reply to offering it.
pub fn Game.offer_new(edit self, player: Name, note: Note, sharpness: [Int; 5] = [0; 5]) -> Text {
  @play(player, "offer {@make_sharp_bell(player, note, sharpness)}")
}

// Notes share a tone at seven pitches, and these eight bells disagree at all of them.
pub fn Game.fill_seats_at_odds(edit self) {
  for note in Note.all {
    sharpness = if note is :do | :mi | :sol { [0, 0, 3, 1, 1] } else { [-1, -1, 0, 0, 0] }
    _ = @offer_new("ann", note, sharpness)
  }
}

// Moves a bell that's in tune straight to the gallery, as no command can.
pub fn Game.put_in_gallery(edit self, id: BellId) {
  @state.edit_bell(id, bell => {
    bell.hang(bell.keeper() else panic("the bell has a keeper"))
    bell.unseat()
  })
}

// The re isn't true, but no other note shares the tones in which it's sharp.
pub fn Game.finish_ring(edit self, player: Name) {
  for note in Note.all {
    _ = @offer_new(player, note, if note is :re { [2, 1, 0, 0, 0] } else { [0; 5] })
  }
}
