// The metal of one bell, and the invented model of how it sounds.
//
// Each band is poured with a hidden surplus of metal, and the bell is true when exactly that has
// been shaved off. Every shaving short of it, or past it, moves several tones by a fixed step.
// Saved bells hold only their metal, so changing a number in `Band` retunes every one of them.
must not panic

import random
import server/store
import ./scale { Note, Tenths, Tone, posted_pitch }

// Thickness is counted in shavings, each a tenth of a millimeter. `drop` is how far one shaving
// lowers each tone in ordinary metal, in hundredths of a hertz and in the order of `Tone`.
pub table Band | thinnest: Int | drop: [Int; 5] {
  crown        | 120           | [15, 6, 0, 2, 0]
  shoulder     | 100           | [4, 25, 3, 0, 2]
  waist        | 110           | [3, 0, 8, 40, 5]
  hip          | 160           | [2, 4, 30, 8, 8]
  bow          | 280           | [2, 3, 10, 6, 35]
  lip          | 60            | [-5, -8, -10, -12, -15]
}

pub type Shavings = Int where 1 <= it <= 999
pub data Cut { band: Band, shavings: Shavings }
pub data TooThin { band: Band }

// How thick a trim should leave each band that it names, in the order that they were typed.
pub type Targets = Map<Band, Int>

type Surplus = Int where 0 <= it <= 40
type Spare = Int where 10 <= it <= 25
type Temper = Int where 80 <= it <= 120

// How one band came out of the mold. `spare` is how far it can be shaved past true, and `temper`
// is how strongly it responds, as a percentage of ordinary metal.
pub type Pour { surplus: Surplus, spare: Spare, temper: Temper }

type BandMetal { pour: Pour, shaved: Int = 0 } where 0 <= shaved <= pour.surplus + pour.spare

pub type Casting { pub readonly note: Note, bands: [BandMetal; 6] }

pub Pour is store.Row
pub BandMetal is store.Row
pub Casting is store.Row { bands as "rings" }  // Saved yards have the field's first name.

pub fn Casting.new(note: Note, pours: [Pour; 6]) -> Casting {
  claim result.note == note and every band: Band { result.shaved(band) == 0 }

  var bands = [BandMetal { pour: pours[0] }; 6]
  for index, pour in pours { bands[index] = BandMetal { pour } }
  Casting { note, bands }
}

// The lip gets no surplus, so a new casting is sharp in every tone.
pub fn Casting.rough(note: Note, seed: Int) -> Casting {
  claim result.note == note and every band: Band { result.shaved(band) == 0 }

  var rng = random.new(seed)
  var pours = [Pour { surplus: 0, spare: 10, temper: 100 }; 6]
  for index, band in Band.all {
    pours[index] = Pour {
      surplus: if band is :lip { 0 } else { 12 + rng.below(29) },
      spare: 10 + rng.below(16),
      temper: 80 + rng.below(41),
    }
  }

  Casting(note, pours)
}

// ## The wall

pub fn Casting.shaved(self, band: Band) -> Int { @bands[Int(band)].shaved }

pub fn Casting.thickness(self, band: Band) -> Int {
  // No wall is ever too thin.
  claim result >= band.thinnest

  metal = @bands[Int(band)]
  band.thinnest + metal.pour.surplus + metal.pour.spare - metal.shaved
}

pub spec fn asked_of(band: Band, cuts: [Cut]) -> Int {
  cuts.sum(cut => if cut.band == band { cut.shavings } else { 0 })
}

// Makes all of the cuts, or none of them.
pub fn Casting.shave(edit self, cuts: [Cut]) fails TooThin {
  claim succeeds == every band: Band {
    (old self).thickness(band) - asked_of(band, cuts) >= band.thinnest
  }

  claim if succeeds {
    every band: Band {
      @thickness(band) == (old self).thickness(band) - asked_of(band, cuts)
    }
  }

  claim if fails { self == old self }
  claim @is_cut_from(old self)

  var bands = copy @bands
  for cut in cuts {
    metal = bands[Int(cut.band)]
    shaved = metal.shaved + cut.shavings
    if shaved > metal.pour.surplus + metal.pour.spare { fail TooThin { band: cut.band } }
    bands[Int(cut.band)] = BandMetal { ..metal, shaved }
  }

  @bands = bands
}

// Whether this is the same casting as `earlier`, with no metal put back.
pub fn Casting.is_cut_from(self, earlier: Casting) -> Bool {
  // The rules about saved bells rest on this function, so it has a claim of its own.
  claim if result {
    @note == earlier.note and every band: Band {
      @thickness(band) <= earlier.thickness(band)
        and @thickness(band) + @shaved(band) == earlier.thickness(band) + earlier.shaved(band)
    }
  }

  @note == earlier.note and Band.all.all(band => {
    @bands[Int(band)].pour == earlier.bands[Int(band)].pour
      and @thickness(band) <= earlier.thickness(band)
  })
}

// ## The sound

// The total is rounded once, to what a player can count. Rounding each cut would make their order
// matter.
pub fn Casting.pitch(self, tone: Tone) -> Tenths {
  // However it's cut, a bell stays within the range of the forks.
  claim 1_050 <= result <= 9_950

  // This is in hundredths of a hertz times percent, of which a thousand make a tenth.
  sharpness = Band.all.sum(band => {
    metal = @bands[Int(band)]
    band.drop[Int(tone)] * metal.pour.temper * (metal.pour.surplus - metal.shaved)
  })

  posted_pitch(@note, tone) + (sharpness + 500).floor_div(1000)
}

pub fn Casting.is_within_tolerance(self, tone: Tone) -> Bool {
  wanted = posted_pitch(@note, tone)
  wanted - tone.tolerance <= @pitch(tone) <= wanted + tone.tolerance
}

pub fn Casting.tones_out_of_tolerance(self) -> List<Tone> {
  Tone.all.filter(tone => not @is_within_tolerance(tone))
}

// How many pulses it is from true, over all five tones.
pub fn Casting.error(self) -> Int {
  Tone.all.sum(tone => (@pitch(tone) - posted_pitch(@note, tone)).abs())
}

// The cuts that make a new casting true. This is for proofs and tests, since players have to find
// them by ear.
pub fn Casting.ideal_cuts(self) -> List<Cut> {
  claim every band: Band { asked_of(band, result) == @bands[Int(band)].pour.surplus }

  var cuts = List<Cut>()
  for done, band in Band.all {
    invariant every other: Band {
      asked_of(other, cuts) == if Int(other) < done { @bands[Int(other)].pour.surplus } else { 0 }
    }

    shavings = @bands[Int(band)].pour.surplus
    if shavings > 0 { cuts.push(Cut { band, shavings }) }
  }

  cuts
}

// ## Laws
// The game never calls these. Each is proved for every casting and every list of cuts.

// Returns none if the cuts are refused.
fn Casting.after(self, cuts: [Cut]) -> Casting? {
  var casting = copy self
  casting.shave(cuts) catch _ { return none }
  casting
}

// The same cuts in another order are refused or accepted alike, and leave the same bell.
pub proof fn order_is_ignored(casting: Casting, cuts: [Cut], reordered: [Cut]) {
  require is_permutation(cuts, reordered)

  claim casting.after(cuts) == casting.after(reordered)
}

// Nor does it matter whether they're made together or in separate sittings.
pub proof fn grouping_is_ignored(casting: Casting, first: [Cut], second: [Cut], all: [Cut]) {
  require all == first + second

  claim casting.after(all)
    == if casting.after(first) is some(halfway) { halfway.after(second) } else { none }
}

// Some cuts that the wall allows bring every tone of an uncut casting exactly to its posted pitch,
// however it was poured. `Casting.rough` claims that a new casting is uncut.
pub proof fn uncut_can_be_made_true(casting: Casting) {
  require every band: Band { casting.shaved(band) == 0 }

  claim casting.after(casting.ideal_cuts()) is some(tuned)
    and every tone: Tone { tuned.pitch(tone) == posted_pitch(casting.note, tone) }
}
