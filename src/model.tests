// Plays generated commands on the game and on a plain list of bells, which follows README.md and
// NOTES.md. The list keeps only each band's total of shavings, so the game can't depend on their
// order either.
import ./casting { Band, Casting, Cut }
import ./playing { Game }
import ./scale { Tone, decimal, posted_pitch }

type Who = ann | bo
type Id = Int where 1 <= it <= 4
type Depth = Int where 1 <= it <= 30

// The thickness that a trim asks for, measured from the wall as it stands or from its limit.
type Aim = as_it_is | thinner(Depth) | thicker(Depth) | at_limit | past_limit

type Step =
  | cast
  | mount(Id)
  | unmount
  | cut(Id?, Band, Depth, Band, Depth)
  | trim(Id?, Band, Aim)
  | trim_two(Id?, Band, Aim, Band, Aim)
  | tune
  | hand(Id, Who)
  | shut_bench
  | open_bench
  | leave(Id)
  | adopt(Id)
  | scrap(Id)
  | offer(Id)

type Steps = List<(Who, Step)> where it.size <= 40

type Spot = bench(Who) | lathe(Who) | yard | scrap_heap | tower | gallery

data PlainBell { rough: Casting, spot: Spot, shaved: [Int; 6] = [0; 6], tuners: List<Text> = [] }

fn PlainBell.is_kept_by(self, who: Who) -> Bool { @spot == :bench(who) or @spot == :lathe(who) }

fn PlainBell.casting(self) -> Casting {
  var casting = copy @rough
  for at, band in Band.all {
    if @shaved[at] > 0 { casting.shave([Cut { band, shavings: @shaved[at] }]) }
  }

  casting
}

fn PlainBell.is_in_tune(self) -> Bool {
  casting = @casting()
  Tone.all.all(tone => {
    (casting.pitch(tone) - posted_pitch(:mi, tone)).abs() <= [3, 4, 5, 8, 5][Int(tone)]
  })
}

fn PlainBell.error(self) -> Int {
  casting = @casting()
  var total = 0
  for tone in Tone.all {
    (pitch, posted) = (casting.pitch(tone), posted_pitch(:mi, tone))
    total += max(pitch, posted) - min(pitch, posted)
  }

  total
}

data Model { bells: List<PlainBell> = [], shut: List<Who> = [] }

fn Model.has_room(self, who: Who) -> Bool { @bells.count(bell => bell.is_kept_by(who)) < 5 }

fn Model.mounted(self, who: Who) -> Int? { @bells.find_where(bell => bell.spot == :lathe(who)) }

fn Model.bell_to_cut(self, who: Who, named: Id?) -> Int? {
  id = named else return @mounted(who)
  if @bells.get(id - 1)?.spot == Spot.lathe(who) { id - 1 } else { none }
}

// Each of these returns false if the command should be refused.
fn Model.move(edit self, who: Who, id: Id, spot: Spot) -> Bool {
  if id > @bells.size or not @bells[id - 1].is_kept_by(who) { return false }
  if spot is :tower and not @bells[id - 1].is_in_tune() { return false }
  if spot is :tower and @bells.find_where(bell => bell.spot is :tower) is some(sitting) {
    if @bells[id - 1].error() >= @bells[sitting].error() { return false }
    @bells[sitting].spot = :gallery
  }

  if spot is :lathe(_) and @mounted(who) is some(at) { @bells[at].spot = :bench(who) }
  @bells[id - 1].spot = spot
  true
}

fn Model.cut(edit self, who: Who, named: Id?, cuts: [Cut]) -> Bool {
  at = @bell_to_cut(who, named) else return false
  var bell = copy @bells[at]
  for cut in cuts {
    bell.shaved[Int(cut.band)] += cut.shavings
    if bell.rough.thickness(cut.band) - bell.shaved[Int(cut.band)] < cut.band.thinnest {
      return false
    }
  }

  if not bell.tuners.has(who.name) { bell.tuners.push(who.name) }
  @bells[at] = bell
  true
}

fn Model.trim(edit self, who: Who, named: Id?, targets: [(Band, Int)]) -> Bool {
  at = @bell_to_cut(who, named) else return false
  var bell = copy @bells[at]
  for (band, target) in targets {
    if targets.count(((other, _)) => other == band) > 1 { return false }
    shaved = bell.rough.thickness(band) - target
    if target < band.thinnest or shaved < bell.shaved[Int(band)] { return false }
    bell.shaved[Int(band)] = shaved
  }

  if bell.shaved == @bells[at].shaved { return true }
  if not bell.tuners.has(who.name) { bell.tuners.push(who.name) }
  @bells[at] = bell
  true
}

fn Model.target(self, who: Who, band: Band, aim: Aim) -> (Band, Int) {
  at = @mounted(who) else return (band, band.thinnest)
  wall = @bells[at].casting().thickness(band)
  thickness = match aim {
    :as_it_is => wall
    :thinner(depth) => wall - depth
    :thicker(depth) => wall + depth
    :at_limit => band.thinnest
    :past_limit => band.thinnest - 1
  }

  (band, thickness)
}

// The cuts that would bring the player's mounted bell down to true.
fn Model.cuts_to_tune(self, who: Who) -> List<Cut> {
  bell = @bells[@mounted(who) else return []]
  bell.rough.ideal_cuts().filter_map(cut => {
    left = cut.shavings - bell.shaved[Int(cut.band)]
    if left > 0 { Cut { ..cut, shavings: left } } else { none }
  })
}

fn naming(verb: Str, named: Id?) -> Text {
  if named is some(id) { "{verb} {id}" } else { verb }
}

fn cut_line(named: Id?, cuts: [Cut]) -> Text {
  "{naming("cut", named)} {cuts.map(cut => "{cut.band.name} {cut.shavings}").join(" ")}"
}

fn trim_line(named: Id?, targets: [(Band, Int)]) -> Text {
  pairs = targets.map(((band, target)) => "{band.name} {decimal(target)}")
  "{naming("trim", named)} {pairs.join(" ")}"
}

// Returns the line that a player would type, and whether it should be accepted.
fn Model.take_step(edit self, who: Who, step: Step, seed: Int) -> (Text, Bool) {
  match step {
    :cast => {
      has_room = @has_room(who)
      if has_room {
        @bells.push(PlainBell { rough: Casting.rough(:mi, seed), spot: :bench(who) })
      }

      ("cast mi", has_room)
    }
    :mount(id) => ("mount {id}", @move(who, id, :lathe(who)))
    :unmount => {
      at = @mounted(who) else return ("unmount", false)
      @bells[at].spot = :bench(who)
      ("unmount", true)
    }
    :cut(named, band, shavings, other, more) => {
      cuts = [Cut { band, shavings }, Cut { band: other, shavings: more }]
      (cut_line(named, cuts), @cut(who, named, cuts))
    }
    :trim(named, band, aim) => {
      targets = [@target(who, band, aim)]
      (trim_line(named, targets), @trim(who, named, targets))
    }
    :trim_two(named, band, aim, other, other_aim) => {
      targets = [@target(who, band, aim), @target(who, other, other_aim)]
      (trim_line(named, targets), @trim(who, named, targets))
    }
    :tune => {
      cuts = @cuts_to_tune(who)
      (cut_line(none, cuts), not cuts.is_empty() and @cut(who, none, cuts))
    }
    :hand(id, to) => {
      can_receive = to != who and @has_room(to) and not @shut.has(to)
      ("hand {id} {to.name}", can_receive and @move(who, id, :bench(to)))
    }
    :shut_bench => {
      @shut.push(who)
      ("bench shut", true)
    }
    :open_bench => {
      @shut.retain(owner => owner != who)
      ("bench open", true)
    }
    :leave(id) => ("leave {id}", @move(who, id, :yard))
    :adopt(id) => {
      is_free = @bells.get(id - 1)?.spot == Spot.yard and @has_room(who)
      if is_free { @bells[id - 1].spot = :bench(who) }
      ("adopt {id}", is_free)
    }
    :scrap(id) => ("scrap {id}", @move(who, id, :scrap_heap))
    :offer(id) => ("offer {id}", @move(who, id, :tower))
  }
}

fn PlainBell.whereabouts(self) -> Text {
  match @spot {
    :bench(who) => "on {who.name}'s bench."
    :lathe(who) => "with {who.name} on lathe "
    :yard => "in the yard"
    :scrap_heap => "on the scrap heap."
    :tower => "in the tower, tuned by {@tuners.join(", ")}.\n"
    :gallery => "in the gallery, tuned by {@tuners.join(", ")}.\n"
  }
}

test "the game agrees with a plain list of bells" (steps: Steps) {
  // Chance alone would seldom get as far as a mounted bell, or one that's fit to offer.
  opening: List<(Who, Step)> = [
    (:ann, :cast),
    (:bo, :cast),
    (:ann, :cast),
    (:ann, :mount(1)),
    (:bo, :mount(2)),
    (:bo, :tune),
  ]

  var game = Game(), model = Model {}
  for (who, step) in opening + steps {
    game.seed += 1
    game.now += 1h
    (line, should_pass) = model.take_step(who, step, game.seed)
    has_passed = (game.play(who.name, line) != "") catch _ { false }
    expect has_passed == should_pass

    expect game.state.bells.size() == model.bells.size
    for at, bell in model.bells {
      expect game.state.bell(at + 1).casting == bell.casting()
      expect game.play("ann", "show {at + 1}")
        .starts_with("Bell {at + 1} (mi) is {bell.whereabouts()}")
    }
  }
}
