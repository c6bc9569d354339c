// Helpers for tests that play the game on a plain State, with no server.
import server/saved_state
import ./actions { Turn }
import ./bell { BellId }
import ./casting { Band, Casting, Cut }
import ./hours
import ./player { Name, Player }
import ./protocol
import ./queries
import ./scale { Note, Tone, posted_pitch }
import ./state { State }

pub data Game { state: State, now: Moment = Moment.epoch(), seed: Int = 1 }

pub fn Game.new(players: [Name] = ["ann", "bo"]) -> Game {
  var state = State {}
  for name in players { state.players.insert(name, Player("")) }
  Game { state }
}

pub fn broken_rule(before: State, after: State, player: Str, now: Moment) -> Text? {
  var tx = saved_state.fake_tx(player, now)
  saved_state.run_rules(before, after, edit tx)
  tx.broken_rule.map(failure => "{failure.text()}")
}

// Returns the reply to a line. As in the store, a refused action's edits are thrown away, and any
// other's have to keep `State.rules`.
pub fn Game.play(edit self, player: Name, line: Str) -> Text {
  match protocol.parse(line) {
    :query(query) => queries.run(@state, player, query)
    :action(action) => {
      var draft = copy @state
      reply = actions.run(edit draft, Turn { player, now: @now, seed: @seed }, action)
      expect broken_rule(@state, draft, player, @now) is none
      @state = draft
      reply
    }
    :quit => panic("only a connection can quit")
  }
}

pub fn Game.play_all(edit self, player: Name, lines: [Str]) {
  for line in lines { _ = @play(player, line) }
}

// Moves the clock, lets the tower play if it's due, and returns what everyone hears.
pub fn Game.let_tower_play(edit self, now: Moment) -> Text {
  before = copy @state
  @now = now
  hours.play_if_due(edit @state, now)
  expect broken_rule(before, @state, "", now) is none
  @state.news.since(before.news.latest, "ann").trim_end()
}

// ## Reading `show`

// The numbers in the row for a band or a tone. One that has a decimal point is read in tenths.
pub fn numbers_in_row(reply: Str, name: Str) -> List<Int> {
  row = reply.lines().first_where(line => line.starts_with("  {name} ")) else panic("no such row")
  row.words().filter_map(word => word.replace(".", "").to_int())
}

pub data BandRow { wall: Int, shaved: Int, left: Int }

pub fn read_band(reply: Str, band: Band) -> BandRow {
  [wall, shaved, left] =
    numbers_in_row(reply, band.name)[..] else panic("a band's row has three numbers")
  BandRow { wall, shaved, left }
}

// ## Making bells

// How many shavings past true each band is cut, or short of it if the number is negative.
pub type Slips = [Int; 6]

pub const no_slips: Slips = [0; 6]

pub fn slip_in(band: Band, slip: Int) -> Slips {
  var slips = no_slips
  slips[Int(band)] = slip
  slips
}

pub fn cuts_past_true(casting: Casting, slips: Slips) -> List<Cut> {
  casting.ideal_cuts().map(cut => Cut { ..cut, shavings: cut.shavings + slips[Int(cut.band)] })
}

// Casts and mounts a bell, and cuts each band as many shavings past true as `slips` says.
pub fn Game.make_bell(edit self, player: Name, note: Note, slips: Slips) -> BellId {
  id = @state.bells.size() + 1
  @play_all(player, ["cast {note.label}", "mount {id}"])
  for cut in cuts_past_true(@state.bell(id).casting, slips) {
    _ = @play(player, "cut {cut.band.name} {cut.shavings}")
  }

  id
}

pub fn Game.make_true_bell(edit self, player: Name, note: Note) -> BellId {
  @make_bell(player, note, no_slips)
}

// This seed's metal is so near to ordinary that a slip moves the tones as the guide's chart says.
pub const ordinary_seed = 111

// This seed's crown is 15.7 mm thick, its hip 20.0 and its lip 7.5. The crown is true at 13.5.
pub const measured_seed = 63_447

// The ways that tests tune a casting from `ordinary_seed`. Each is true but for a slip in one band.
// That leaves it so many pulses sharp in each tone, from the hum up, and `error` pulses from true.
pub table Tuning     | band: Band | slip: Int | sharpness: [Int; 5] | error: Int {
  exact              | :crown     | 0         | [0, 0, 0, 0, 0]     | 0
  crown_one_past     | :crown     | 1         | [-1, -1, 0, 0, 0]   | 2
  crown_one_short    | :crown     | -1        | [2, 1, 0, 0, 0]     | 3
  shoulder_one_short | :shoulder  | -1        | [0, 3, 0, 0, 0]     | 3
  hip_one_short      | :hip       | -1        | [0, 0, 3, 1, 1]     | 5
  hip_two_short      | :hip       | -2        | [0, 1, 6, 2, 2]     | 11  // out of tolerance
}

pub fn Tuning.slips(self) -> Slips { slip_in(@band, @slip) }

test "each tuning sounds as its row says" {
  (note, tuning) = (each(Note.all), each(Tuning.all))
  var casting = Casting.rough(note, ordinary_seed)
  casting.shave(cuts_past_true(casting, tuning.slips()))
  expect casting.error() == tuning.error
  for at, tone in Tone.all {
    expect casting.pitch(tone) == posted_pitch(note, tone) + tuning.sharpness[at]
  }
}

pub fn Game.make_tuned_bell(edit self, player: Name, note: Note, tuning: Tuning) -> BellId {
  @seed = ordinary_seed
  @make_bell(player, note, tuning.slips())
}

// Makes a bell, and returns the reply to offering it.
pub fn Game.offer_new(edit self, player: Name, note: Note, tuning: Tuning = :exact) -> Text {
  @play(player, "offer {@make_tuned_bell(player, note, tuning)}")
}

// Notes share a tone at seven pitches, and these eight bells disagree at all of them.
pub fn Game.fill_seats_at_odds(edit self) {
  for note in Note.all {
    tuning: Tuning = if note is :do | :mi | :sol { :hip_one_short } else { :crown_one_past }
    _ = @offer_new("ann", note, tuning)
  }
}

// Moves a bell that's in tune straight to the gallery, as no command can.
pub fn Game.put_in_gallery(edit self, id: BellId) {
  @state.edit_bell(id, bell => {
    bell.hang(bell.keeper() else panic("the bell has a keeper"))
    bell.unseat()
  })
}

// The re isn't true, but no other note shares the tones in which it's sharp.
pub fn Game.finish_ring(edit self, player: Name) {
  for note in Note.all {
    _ = @offer_new(player, note, if note is :re { :crown_one_short } else { :exact })
  }
}
