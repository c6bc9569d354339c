// One bell's life in the yard. Other modules can't write its fields, and each method makes its own
// checks.
must not panic

import server/store
import ./casting { Band, Casting, Cut, Targets, asked_of }
import ./player { Name }
import ./refusal { Refusal }
import ./scale { Tone, posted_pitch }

pub type BellId = Int

const lathe_idle_limit = 30m

pub data Mount { lathe: Int, last_used: Moment }

pub type Place =
  | bench(keeper: Name)
  | lathe(keeper: Name, mount: Mount)
  | yard
  | scrap_heap
  | gallery
  | seat  // in the tower, in the seat for its note
  | dedicated(ring: Int)

// Before there were seats, every accepted bell was saved as "tower". Those are read as being in the
// gallery, and `seats.upgrade_old_yard` seats the truest.
pub Place is store.Row { gallery as "tower" }

pub fn Place.is_accepted(self) -> Bool { self is :seat | :gallery | :dedicated(_) }

pub type Bell {
  pub readonly casting: Casting,
  pub readonly place: Place,
  pub readonly tuners: List<Name> = [],
}
  // Every bell that the tower has accepted is in tune.
  claim if @place.is_accepted() { Tone.all.all(tone => @casting.is_within_tolerance(tone)) }

  // A bell that's on the scrap heap or in a dedicated ring stays as it is.
  claim every method {
    if old @place is :scrap_heap | :dedicated(_) { self == old self }
  }

  // An accepted bell stays accepted, and only its place can change.
  claim every method {
    if (old @place).is_accepted() {
      @place.is_accepted() and self == Bell { ..old self, place: @place }
    }
  }

  // Whatever is done to a bell, no metal comes back.
  claim every method { @casting.is_cut_from(old @casting) }
  claim every method {
    every band: Band { @casting.thickness(band) <= (old @casting).thickness(band) }
  }

pub Bell is store.Row

pub fn Bell.new(casting: Casting, keeper: Name) -> Bell { Bell { casting, place: :bench(keeper) } }

pub fn Bell.keeper(self) -> Name? {
  match @place {
    :bench(keeper) | :lathe(keeper, _) => keeper
    :yard | :scrap_heap | :gallery | :seat | :dedicated(_) => none
  }
}

pub fn Bell.check_keeper(self, player: Name) {
  if @keeper() != player { fail Refusal.not_yours }
}

// ## At the lathe

pub fn Bell.mount(edit self, by: Name, mount: Mount) {
  claim succeeds == ((old self).keeper() == by)
  claim @keeper() == (old self).keeper() and @casting == old @casting

  @check_keeper(by)
  @place = :lathe(by, mount)
}

pub fn Bell.unmount(edit self, by: Name) {
  claim succeeds == ((old self).keeper() == by)
  claim self == if succeeds { Bell { ..old self, place: :bench(by) } } else { old self }

  @check_keeper(by)
  @place = :bench(by)
}

// Anyone who needs a lathe may cause this, so the bell stays with its keeper.
pub fn Bell.vacate_idle_lathe(edit self, now: Moment) {
  claim succeeds == (old @place is :lathe(_, mount) and now - mount.last_used >= 30m)
  claim @keeper() == (old self).keeper() and @casting == old @casting
  claim if fails { self == old self }

  :lathe(keeper, mount) = @place else fail Refusal.nothing_mounted
  if now - mount.last_used < lathe_idle_limit { fail Refusal.lathes_busy }
  @place = :bench(keeper)
}

pub fn Bell.shave(edit self, by: Name, cuts: [Cut], now: Moment) {
  // The keeper of a mounted bell can make any cuts that the wall allows, and nobody else can cut.
  claim succeeds
    == (old @place is :lathe(keeper, _) and keeper == by and every band: Band {
      (old @casting).thickness(band) - asked_of(band, cuts) >= band.thinnest
    })

  claim if succeeds {
    every band: Band {
      @casting.thickness(band) == (old @casting).thickness(band) - asked_of(band, cuts)
    }
  }

  claim if fails { self == old self }
  claim @keeper() == (old self).keeper()

  @check_keeper(by)
  :lathe(_, mount) = @place else fail Refusal.nothing_mounted
  @casting.shave(cuts) catch e { fail Refusal.too_thin(e.band) }
  @place = :lathe(by, Mount { ..mount, last_used: now })
  _ = @tuners.push_unique(by)
}

// Returns whether any metal came off.
pub fn Bell.trim(edit self, by: Name, targets: Targets, now: Moment) -> Bool {
  // The keeper of a mounted bell can ask for any thickness from a band's limit up to what it has.
  claim succeeds
    == (old @place is :lathe(keeper, _) and keeper == by and every band, target in targets {
      band.thinnest <= target <= (old @casting).thickness(band)
    })

  // Each band named is exactly as thick as was asked, and no other has changed.
  claim if succeeds {
    every band: Band {
      @casting.thickness(band) == (targets.get(band) else (old @casting).thickness(band))
    }
  }

  // It earns credit and keeps the lathe busy if metal comes off, and otherwise changes nothing.
  claim if succeeds { result == (@casting != old @casting) }
  claim if succeeds and result {
    @tuners.has(by) and @place is :lathe(keeper, mount) and keeper == by and mount.last_used == now
  } else {
    self == old self
  }

  @check_keeper(by)
  if @place is not :lathe(_, _) { fail Refusal.nothing_mounted }
  cuts = cuts_to_reach(@casting, targets)
  if cuts.is_empty() { return false }
  @shave(by, cuts, now)
  true
}

fn cuts_to_reach(casting: Casting, targets: Targets) -> List<Cut> {
  for band, target in targets {
    if target < band.thinnest { fail Refusal.too_thin(band) }
  }

  var cuts = List<Cut>()
  for band, target in targets {
    wall = casting.thickness(band)
    if target > wall { fail Refusal.already_thinner(band) }
    if target < wall { cuts.push(Cut { band, shavings: wall - target }) }
  }

  cuts
}

// Sending a trim twice leaves the bell as sending it once does. The game never calls this.
pub proof fn trimming_again_changes_nothing(
  bell: Bell,
  by: Name,
  targets: Targets,
  now: Moment,
  later: Moment,
) {
  spec once = bell.after_trim(by, targets, now)

  claim once.after_trim(by, targets, later) == once
}

// The bell as a trim leaves it, whether or not that's refused.
fn Bell.after_trim(self, by: Name, targets: Targets, now: Moment) -> Bell {
  var bell = copy self
  _ = bell.trim(by, targets, now) catch _ {}
  bell
}

// ## Changing hands

pub fn Bell.check_handover(self, by: Name, to: Name) {
  @check_keeper(by)
  if to == by { fail Refusal.already_yours }
}

pub fn Bell.hand_over(edit self, by: Name, to: Name) {
  claim succeeds == ((old self).keeper() == by and to != by)
  claim self == if succeeds { Bell { ..old self, place: :bench(to) } } else { old self }

  @check_handover(by, to)
  @place = :bench(to)
}

pub fn Bell.leave(edit self, by: Name) {
  claim succeeds == ((old self).keeper() == by)
  claim self == if succeeds { Bell { ..old self, place: :yard } } else { old self }

  @check_keeper(by)
  @place = :yard
}

pub fn Bell.check_left(self) {
  if @place is not :yard { fail Refusal.not_left }
}

pub fn Bell.adopt(edit self, by: Name) {
  claim succeeds == (old @place is :yard)
  claim self == if succeeds { Bell { ..old self, place: :bench(by) } } else { old self }

  @check_left()
  @place = :bench(by)
}

pub fn Bell.scrap(edit self, by: Name) {
  claim succeeds == ((old self).keeper() == by)
  claim self == if succeeds { Bell { ..old self, place: :scrap_heap } } else { old self }

  @check_keeper(by)
  @place = :scrap_heap
}

// ## The tower

// The tolerances in NOTES.md. They're written out again so that a slip in `Tone` breaks a proof.
spec fn is_as_posted(casting: Casting) -> Bool {
  -3 <= sharpness(casting, :hum) <= 3
    and -4 <= sharpness(casting, :prime) <= 4
    and -5 <= sharpness(casting, :tierce) <= 5
    and -8 <= sharpness(casting, :quint) <= 8
    and -5 <= sharpness(casting, :nominal) <= 5
}

spec fn sharpness(casting: Casting, tone: Tone) -> Int {
  casting.pitch(tone) - posted_pitch(casting.note, tone)
}

// However a bell came to be accepted, it's within those tolerances.
pub proof fn accepted_bells_are_as_posted(bell: Bell) {
  require bell.place.is_accepted()

  claim is_as_posted(bell.casting)
}

// The error that decides who has a seat, as README.md gives it.
pub proof fn error_counts_every_tone(casting: Casting) {
  claim casting.error()
    == sharpness(casting, :hum).abs()
      + sharpness(casting, :prime).abs()
      + sharpness(casting, :tierce).abs()
      + sharpness(casting, :quint).abs()
      + sharpness(casting, :nominal).abs()
}

pub fn Bell.hang(edit self, by: Name) {
  // The tower takes a bell from its keeper exactly when every tone is within its tolerance.
  claim succeeds
    == ((old self).keeper() == by and every tone: Tone {
      -tone.tolerance
        <= (old @casting).pitch(tone) - posted_pitch(old @casting.note, tone)
        <= tone.tolerance
    })

  claim succeeds == ((old self).keeper() == by and is_as_posted(old @casting))
  claim self == if succeeds { Bell { ..old self, place: :seat } } else { old self }

  @check_keeper(by)
  astray = @casting.tones_out_of_tolerance()
  if not astray.is_empty() { fail Refusal.out_of_tolerance(astray) }
  @place = :seat
}

pub fn Bell.unseat(edit self) {
  require @place is :seat

  @place = :gallery
}

pub fn Bell.dedicate(edit self, ring: Int) {
  require @place is :seat

  @place = :dedicated(ring)
}

// This is only for a yard from before there were seats.
pub fn Bell.seat_from_gallery(edit self) {
  require @place is :gallery

  @place = :seat
}
