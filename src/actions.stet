// The commands that change the yard. Each edits a draft of the State, which is thrown away if the
// command is refused.
import ./bell { Bell, BellId, Mount }
import ./casting { Band, Casting, Cut, Targets }
import ./notebook { Entry, Topic }
import ./player { Bench, Name }
import ./protocol { Action }
import ./quotas
import ./refusal { Refusal }
import ./scale { Note, decimal }
import ./seats
import ./state { State }

const lathe_count = 24

// Who is acting and when. `seed` decides how a casting comes out.
pub data Turn { player: Name, now: Moment, seed: Int }

// Returns the reply.
pub fn run(edit state: State, turn: Turn, action: Action) -> Text fails Refusal {
  match action {
    :cast(note) => cast(edit state, turn, note)
    :mount(id) => mount(edit state, turn, id)
    :unmount => unmount(edit state, turn)
    :cut(named, cuts) => cut(edit state, turn, named, cuts)
    :trim(named, targets) => trim(edit state, turn, named, targets)
    :hand(id, to) => hand_over(edit state, turn, id, to)
    :bench(bench) => set_bench(edit state, turn, bench)
    :leave(id) => leave(edit state, turn, id)
    :adopt(id) => adopt(edit state, turn, id)
    :scrap(id) => scrap(edit state, turn, id)
    :offer(id) => offer(edit state, turn, id)
    :note(topic, text) => pin_note(edit state, turn, topic, text)
  }
}

// Tells the other players what this one did.
fn announce(edit state: State, turn: Turn, deed: Str) {
  state.news.announce(turn.player, "{turn.player} {deed}")
}

fn cast(edit state: State, turn: Turn, note: Note) -> Text {
  quotas.check_room(state, turn.player)
  id = state.bells.size() + 1  // Bells are never removed.
  state.bells.insert(id, Bell(Casting.rough(note, turn.seed), turn.player))
  announce(edit state, turn, "casts bell {id}, a rough {note.label}.")
  "You break the mold off bell {id}, a rough {note.label}, and set it on your bench."
}

fn pin_note(edit state: State, turn: Turn, topic: Topic, text: Str) -> Text {
  state.check_topic(topic)
  state.notebook.add(topic, Entry { author: turn.player, text })
  announce(edit state, turn, "notes on {topic.title()}: {text}")
  "Your note on {topic.title()} is pinned up."
}

// ## At the lathe

fn mount(edit state: State, turn: Turn, id: BellId) -> Text {
  state.bell(id).check_keeper(turn.player)
  if state.mounted_by(turn.player) is some((earlier, _)) {
    state.edit_bell(earlier, bell => bell.unmount(turn.player))
  }

  lathe = clear_a_lathe(edit state, turn)
  state.edit_bell(id, bell => bell.mount(turn.player, Mount { lathe, last_used: turn.now }))
  "Bell {id} turns on lathe {lathe}."
}

// Returns an empty lathe. If there's none, it clears the one that has been idle the longest.
fn clear_a_lathe(edit state: State, turn: Turn) -> Int {
  var in_use = List<(BellId, Mount)>()
  for lathe in 1..=lathe_count {
    (id, bell) = state.bells.find(it => it.lathe, lathe) else return lathe
    :lathe(_, mounted) = bell.place else panic("only mounted bells are in the index of lathes")
    in_use.push((id, mounted))
  }

  (id, idlest) = in_use.min_by(((_, mounted)) => mounted.last_used) else panic("there are lathes")
  state.edit_bell(id, bell => bell.vacate_idle_lathe(turn.now))
  announce(
    edit state,
    turn,
    "needs idle lathe {idlest.lathe}, so bell {id} goes back to its bench.",
  )
  idlest.lathe
}

fn unmount(edit state: State, turn: Turn) -> Text {
  (id, _) = state.mounted_by(turn.player) else fail Refusal.nothing_mounted
  state.edit_bell(id, bell => bell.unmount(turn.player))
  "Bell {id} is back on your bench."
}

// Returns the bell on the player's lathe, which has to be the one that they named, if any.
fn bell_to_cut(state: State, player: Name, named: BellId?) -> (BellId, Bell) {
  mounted = state.mounted_by(player)
  if named is some(id) and mounted?.0 != id { fail Refusal.not_on_lathe(id) }
  mounted else fail Refusal.nothing_mounted
}

// A cut or a trim that names a bell changes no other, and needs that one on the player's lathe.
spec fn keeps_to_named_bell(
  before: State,
  after: State,
  player: Name,
  named: BellId?,
  is_refused: Bool,
) -> Bool {
  id = named else return true
  after.bells.differs_only_at(before.bells, id)
    and (is_refused or is_on_lathe_of(before, id, player))
}

spec fn is_on_lathe_of(state: State, id: BellId, player: Name) -> Bool {
  state.bells.row(id) is some(bell) and bell.place is :lathe(keeper, _) and keeper == player
}

fn cut(edit state: State, turn: Turn, named: BellId?, cuts: [Cut]) -> Text {
  claim keeps_to_named_bell(old state, state, turn.player, named, fails)

  (id, mounted) = bell_to_cut(state, turn.player, named)
  var bell = mounted
  bell.shave(turn.player, cuts, turn.now)
  state.bells.put(id, bell)
  describe_cut(id, bell.casting, cuts.map(made => made.band))
}

fn trim(edit state: State, turn: Turn, named: BellId?, targets: Targets) -> Text {
  claim keeps_to_named_bell(old state, state, turn.player, named, fails)

  // This works on a copy, since `edit_bell` would write to the disk even if nothing was cut.
  (id, mounted) = bell_to_cut(state, turn.player, named)
  var bell = mounted
  has_cut = bell.trim(turn.player, targets, turn.now)
  if not has_cut { return "Bell {id} measures that already. Nothing was cut." }
  state.bells.put(id, bell)
  describe_cut(id, bell.casting, targets.keys())
}

fn describe_cut(id: BellId, metal: Casting, named: [Band]) -> Text {
  var reply = "Bronze curls away from bell {id}."
  for band in Band.all {
    if not named.has(band) { continue }
    wall = metal.thickness(band)
    left = (wall - band.thinnest).with_noun("shaving", "shavings")
    reply.add("\n  The {band.name} is {decimal(wall)} mm thick, with {left} left.")
  }

  reply
}

// ## Changing hands

fn hand_over(edit state: State, turn: Turn, id: BellId, to: Name) -> Text {
  if not state.players.has(to) { fail Refusal.no_such_player(to) }
  state.bell(id).check_handover(turn.player, to)
  if state.is_bench_shut(to) { fail Refusal.bench_shut(to) }
  quotas.check_room(state, to)
  state.edit_bell(id, bell => bell.hand_over(turn.player, to))
  announce(edit state, turn, "hands bell {id} to {to}.")
  "Bell {id} is on {to}'s bench now."
}

fn set_bench(edit state: State, turn: Turn, bench: Bench) -> Text {
  has_joined = state.players.update(turn.player, player => player.bench = bench)
  if not has_joined { panic("only a player who has joined is signed in") }
  "Your bench is {bench.name} to handovers."
}

fn leave(edit state: State, turn: Turn, id: BellId) -> Text {
  state.edit_bell(id, bell => bell.leave(turn.player))
  announce(edit state, turn, "leaves bell {id} in the yard, for anyone to finish.")
  "You leave bell {id} in the yard, for anyone to finish."
}

fn adopt(edit state: State, turn: Turn, id: BellId) -> Text {
  quotas.check_adoption(state, turn.player, id)
  state.edit_bell(id, bell => bell.adopt(turn.player))
  announce(edit state, turn, "adopts bell {id}.")
  "You wheel bell {id} to your bench."
}

fn scrap(edit state: State, turn: Turn, id: BellId) -> Text {
  state.edit_bell(id, bell => bell.scrap(turn.player))
  announce(edit state, turn, "scraps bell {id}.")
  "One blow of the sledge, and bell {id} is scrap."
}

// ## The tower

fn offer(edit state: State, turn: Turn, id: BellId) -> Text {
  // The bell has its seat to itself. Saying so here shortens the proof of `State.rules`.
  claim if succeeds {
    state.bells.row(id) is some(seated)
      and state.bells.rows_with(it => it.seat, seated.casting.note.name).size() <= 1
  }

  var bell = state.bell(id)
  bell.hang(turn.player)
  unseated = seats.clear_seat_for(edit state, id, bell.casting)
  state.bells.put(id, bell)

  var deed = "hangs bell {id} ({bell.casting.note.label}) in the tower!"
  var reply =
    "Every tone is within tolerance. Bell {id} is hoisted into the tower, and will ring every hour."
  if unseated is some(loser) {
    sentence = "Bell {loser} goes to the gallery."
    deed.add(" {sentence}")
    reply.add("\n{sentence}")
  }

  announce(edit state, turn, deed)
  reply
}
