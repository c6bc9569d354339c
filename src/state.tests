// These tests break each rule in `State.rules` on purpose, which the commands never do.
import ./bell { Mount }
import ./casting { Casting, Cut }
import ./playing { Game, Tuning }

const metal_rule = "removed metal never returns"
const accepted_rule = "an accepted bell is never lost, cut or kept"
const tower_rule = "only the tower moves its bells"
const keeper_rule = "only its keeper can cut or move a bell"

const one_shaving: List<Cut> = [Cut { band: :hip, shavings: 1 }]

// Returns the first rule that this edit breaks. Ann has cut bell 1, which has been `idle` on her
// lathe since. She has seated bell 2, kept 3 on her bench, left 4 in the yard and scrapped 5.
fn broken_by(player: Str, make_edit: fn(edit State) fails Refusal, idle: Duration = 0s) -> Text? {
  var game = Game()
  game.play_all("ann", ["cast do", "mount 1", "cut hip 2"])
  _ = game.make_true_bell("ann", :re)
  game.play_all("ann", ["offer 2", "mount 1"])
  game.play_all("ann", ["cast mi", "cast fa", "leave 4", "cast sol", "scrap 5"])

  var after = copy game.state
  make_edit(edit after)
  playing.broken_rule(game.state, after, player, game.now + idle)
}

test "a bell can be moved, but not restored, recast or forgotten" {
  expect broken_by("ann", state => state.edit_bell(1, bell => bell.unmount("ann"))) is none
  expect broken_by("ann", state => state.bells.put(1, Bell(Casting.rough(:do, each(1, 2)), "ann")))
    == metal_rule
  expect broken_by("ann", state => state.bells.remove(1)) == metal_rule
}

test "a bell can't be taken down from the tower" {
  expect broken_by("ann", state => state.bells.put(2, Bell(state.bell(2).casting, "ann")))
    == accepted_rule
}

test "a seated bell gives way only to a truer one of its own note" {
  (note, tuning, rule) = each<(Note, Tuning, Text?)>(
    (:do, :crown_one_past, none),
    (:do, :crown_one_short, tower_rule),
    (:do, :hip_one_short, tower_rule),
    (:re, :exact, tower_rule),
  )

  var game = Game()
  _ = game.offer_new("ann", :do, :shoulder_one_short)
  _ = game.make_tuned_bell("bo", note, tuning)

  var after = copy game.state
  after.edit_bell(1, bell => bell.unseat())
  after.edit_bell(2, bell => bell.hang("bo"))
  expect playing.broken_rule(game.state, after, "bo", game.now) == rule
}

test "two bells can't share a seat" {
  var game = Game()
  _ = game.offer_new("ann", :do, :shoulder_one_short)
  _ = game.make_true_bell("bo", :do)

  var after = copy game.state
  after.edit_bell(2, bell => bell.hang("bo"))
  expect playing.broken_rule(game.state, after, "bo", game.now) == "a seat holds one bell at most"
}

test "not even a truer bell can break up a finished ring" {
  var game = Game()
  game.finish_ring("ann")
  id = game.make_true_bell("bo", :re)

  var after = copy game.state
  after.edit_bell(2, bell => bell.unseat())
  after.edit_bell(id, bell => bell.hang("bo"))
  expect playing.broken_rule(game.state, after, "bo", game.now) == tower_rule
}

test "a bell can't come back from the gallery" {
  var game = Game()
  _ = game.offer_new("ann", :do, :shoulder_one_short)
  game.put_in_gallery(game.make_true_bell("ann", :re))

  var after = copy game.state
  after.edit_bell(2, bell => bell.seat_from_gallery())
  expect playing.broken_rule(game.state, after, "ann", game.now) == tower_rule
}

test "a new bell can't arrive with metal already gone" {
  var casting = Casting.rough(:la, 1)
  expect broken_by("bo", state => state.bells.put(6, Bell(casting, "bo"))) is none
  casting.shave([Cut { band: each(Band.all), shavings: 1 }])
  expect broken_by("bo", state => state.bells.put(6, Bell(casting, "bo"))) == "a new bell is uncut"
}

test "a player's password can't be replaced" {
  expect broken_by("ann", state => state.players.put("ann", Player("mine")))
    == "nobody takes over a player's name"
  expect broken_by("ann", state => state.players.remove("ann"))
    == "nobody takes over a player's name"
}

// ## Rings

const due_rule = "the next hour dedicates a finished ring, and no other"

test "a ring is dedicated exactly when it's finished and an hour is played" {
  (is_finished, is_played, is_dedicated) = (each(false, true), each(false, true), each(false, true))
  var game = Game()
  if is_finished { game.finish_ring("ann") } else { game.fill_seats_at_odds() }

  var after = copy game.state
  if is_played { after.last_hour_played = game.now }
  if is_dedicated { _ = rings.dedicate(edit after, game.now) }
  expect playing.broken_rule(game.state, after, "", game.now)
    == if is_dedicated == (is_finished and is_played) { none } else { some(due_rule) }
}

test "a dedication takes all eight bells, into its own ring" {
  (count, ring, rule) = each<(Int, Int, Text?)>((8, 1, none), (7, 1, due_rule), (8, 2, tower_rule))
  var game = Game()
  game.finish_ring("ann")

  var after = copy game.state
  after.last_hour_played = game.now
  after.rings.insert(1, Dedication { hour: game.now })
  for id in 1..=count { after.edit_bell(id, bell => bell.dedicate(ring)) }
  expect playing.broken_rule(game.state, after, "", game.now) == rule
}

test "a dedicated ring can't be redated, lose a bell or gain one" {
  var game = Game()
  game.finish_ring("ann")
  _ = game.let_tower_play(game.now)
  _ = game.offer_new("ann", :do)

  var unseated = game.state.bell(9)
  unseated.unseat()
  var redated = copy game.state, shrunk = copy game.state, grown = copy game.state
  redated.rings.put(1, Dedication { hour: game.now + 1h })
  shrunk.bells.put(1, unseated)
  grown.edit_bell(9, bell => bell.dedicate(1))
  expect playing.broken_rule(game.state, redated, "", game.now) == "a dedicated ring never changes"
  expect playing.broken_rule(game.state, each(shrunk, grown), "", game.now) == tower_rule
}

// ## Keepers

type Deed = cut | remount | hand_to_bo | leave | scrap

// Does it in Ann's name, as a command that passed a bell's keeper in place of its caller would.
fn do_as_ann(edit bell: Bell, deed: Deed) {
  match deed {
    :cut => {
      if bell.place is :bench(_) {
        bell.mount("ann", Mount { lathe: 2, last_used: Moment.epoch() })
      }

      bell.shave("ann", one_shaving, Moment.epoch())
    }
    :remount => bell.mount("ann", Mount { lathe: 2, last_used: Moment.epoch() })
    :hand_to_bo => bell.hand_over("ann", "bo")
    :leave => bell.leave("ann")
    :scrap => bell.scrap("ann")
  }
}

test "nobody else can act in a keeper's name, however long the bell has been idle" {
  (id, deed, idle) = (each(1, 3), each(Deed.all), each(0s, 10_000h))
  player = each("ann", "bo", "")
  broken = broken_by(player, state => state.edit_bell(id, bell => do_as_ann(edit bell, deed)), idle)
  expect broken == if player == "ann" { none } else { some(keeper_rule) }
}

test "another player can take a bell off its lathe only after half an hour, and can't cut it" {
  for idle in [-1h, 0s, 30m - 1ms, 30m] {
    broken = broken_by("bo", state => state.edit_bell(1, bell => bell.unmount("ann")), idle)
    expect broken == if idle == 30m { none } else { some(keeper_rule) }
  }

  cut_and_cleared = broken_by("bo", idle: 1h, state => state.edit_bell(1, bell => {
    do_as_ann(edit bell, :cut)
    bell.unmount("ann")
  }))

  expect cut_and_cleared == keeper_rule
}

test "a bell in the yard can only be adopted, and one on the scrap heap can't" {
  expect broken_by("bo", state => state.edit_bell(4, bell => bell.adopt("bo"))) is none
  expect broken_by("bo", state => state.edit_bell(4, bell => bell.adopt("ann"))) == keeper_rule
  expect broken_by("ann", state => state.bells.put(5, Bell(state.bell(5).casting, "ann")))
    == keeper_rule

  cut_in_passing = broken_by("ann", state => state.edit_bell(4, bell => {
    bell.adopt("ann")
    do_as_ann(edit bell, :cut)
    bell.unmount("ann")
  }))

  expect cut_in_passing == keeper_rule
}

// ## Benches

test "nobody else can shut or open a player's bench" {
  (was, wanted) = each((Bench.open, Bench.shut), (Bench.shut, Bench.open))
  player = each("ann", "bo", "")
  var game = Game()
  _ = game.play("ann", "bench {was.name}")

  var after = copy game.state
  _ = after.players.update("ann", ann => ann.bench = wanted)
  expect playing.broken_rule(game.state, after, player, game.now)
    == if player == "ann" { none } else { some("only its owner can shut or open a bench") }
}

test "nobody else can put a bell on a shut bench, whether it's an old one or a new one" {
  (id, bench) = (each(1, 2), each(Bench.all))
  var game = Game()
  _ = game.play("ann", "bench {bench.name}")
  _ = game.play("bo", "cast do")

  var after = copy game.state
  after.bells.put(id, Bell(after.bell(1).casting, "ann"))
  expect playing.broken_rule(game.state, after, "bo", game.now)
    == if bench is :open { none } else { some("no bell is handed to a shut bench") }
}

// ## Invitations

test "a player's code can't be shared with another player, or given up" {
  (used, fresh) = (invitations.hash_code("Bronze2027a"), invitations.hash_code("Bronze2027b"))
  (name, code, rule) = each<(Name, CodeHash?, Text?)>(
    ("bo", fresh, none),
    ("bo", used, "no code makes two players"),
    ("ann", fresh, "nobody takes over a player's name"),
    ("ann", none, "nobody takes over a player's name"),
  )

  var before = State {}
  before.players.insert("ann", Player("", used))
  var after = copy before
  after.players.put(name, Player("", code))
  expect playing.broken_rule(before, after, name, Moment.epoch()) == rule
}
