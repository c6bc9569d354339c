// These tests hold the tower to the tolerances that a player reads in `show`.
import ./playing { Game }
import ./scale { Note, Tenths }

test "show posts each note's pitches, and each tone's own tolerance" {
  (note, hertz) = each(
    ("do", [120, 240, 288, 360, 480]),
    ("re", [135, 270, 324, 405, 540]),
    ("mi", [150, 300, 360, 450, 600]),
    ("fa", [160, 320, 384, 480, 640]),
    ("sol", [180, 360, 432, 540, 720]),
    ("la", [200, 400, 480, 600, 800]),
    ("ti", [225, 450, 540, 675, 900]),
    ("high-do", [240, 480, 576, 720, 960]),
  )

  var game = Game()
  _ = game.play("ann", "cast {note}")
  expect game.play("bo", "show 1").ends_with("""
    The tower wants:
      hum      {hertz[0]}.0 Hz, give or take 0.3
      prime    {hertz[1]}.0 Hz, give or take 0.4
      tierce   {hertz[2]}.0 Hz, give or take 0.5
      quint    {hertz[3]}.0 Hz, give or take 0.8
      nominal  {hertz[4]}.0 Hz, give or take 0.5
    """)
}

// Reads a tone's pitch and tolerance from `show`.
fn read_posting(note: Note, tone: Tone) -> (Tenths, Tenths) {
  var game = Game()
  _ = game.play("ann", "cast {note.label}")
  [pitch, tolerance] = playing.numbers_in_row(game.play("ann", "show 1"), tone.name)[..]
    else panic("a tone's row has two numbers")
  (pitch, tolerance)
}

table main_band(tone: Tone) -> Band {
  :hum     => :crown
  :prime   => :shoulder
  :tierce  => :hip
  :quint   => :waist
  :nominal => :bow
}

// Makes a bell that has this pitch in one tone, and is within 0.3 Hz of true in the others.
fn Game.make_bell_sounding(edit self, note: Note, tone: Tone, pitch: Tenths) -> BellId {
  for seed in 1..=100 {
    for slip in -4..=4 {
      for hip_slip in -1..=1 {
        var slips = playing.slip_in(:hip, hip_slip)
        slips[Int(main_band(tone))] = slip

        var trial = Casting.rough(note, seed)
        trial.shave(playing.cuts_past_true(trial, slips))
        others = Tone.all.filter(other => other != tone)
        if trial.pitch(tone) == pitch
            and others.all(other => (trial.pitch(other) - posted_pitch(note, other)).abs() <= 3) {
          @seed = seed
          return @make_bell("ann", note, slips)
        }
      }
    }
  }

  panic("no casting gives that pitch")
}

test "the tower takes each tone at either edge of what's posted, and no further" {
  (note, tone, side) = (each(Note.all), each(Tone.all), each(-1, 1))
  (pitch, tolerance) = read_posting(note, tone)

  var game = Game()
  outside = game.make_bell_sounding(note, tone, pitch + side * (tolerance + 1))
  expect game.play("ann", "offer {outside}") fails Refusal.out_of_tolerance([tone])
  expect game.play("ann", "strike").starts_with("You strike the bell. It very nearly sings.")

  inside = game.make_bell_sounding(note, tone, pitch + side * tolerance)
  expect game.play("ann", "strike").starts_with("You strike the bell. It rings sweetly")
  expect game.play("ann", "offer {inside}").starts_with("Every tone is within tolerance.")
}
