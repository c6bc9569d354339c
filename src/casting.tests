import ./help

// A do in ordinary metal. Each band but the lip has a surplus of 20, and each has 10 to spare.
fn plain() -> Casting {
  var pours = [Pour { surplus: 20, spare: 10, temper: 100 }; 6]
  pours[Int(Band.lip)].surplus = 0
  Casting(:do, pours)
}

fn Casting.pitches(self) -> List<Tenths> { Tone.all.map(tone => @pitch(tone)) }

test "a cut shifts several tones at once" {
  var casting = plain()
  expect casting.pitches() == [1252, 2476, 2982, 3712, 4900]
  casting.shave([Cut { band: :waist, shavings: 10 }])
  expect casting.pitches() == [1249, 2476, 2974, 3672, 4895]
  casting.shave([Cut { band: :lip, shavings: 10 }])
  expect casting.pitches() == [1254, 2484, 2984, 3684, 4910]
}

test "temper scales a band's effect" {
  var pours = [Pour { surplus: 0, spare: 10, temper: 100 }; 6]
  pours[0] = Pour { surplus: 20, spare: 10, temper: 80 }
  expect Casting(:la, pours).pitches() == [2024, 4010, 4800, 6003, 8000]
}

test "a band can be cut to its limit, and no further" {
  var casting = plain()
  expect casting.shave([Cut { band: :hip, shavings: 31 }]) fails TooThin { band: :hip }
  casting.shave([Cut { band: :hip, shavings: 30 }])
  expect casting.thickness(:hip) == 160
  expect casting.shave([Cut { band: :hip, shavings: 1 }]) fails TooThin { band: :hip }
}

test "cuts that are too deep together take nothing off" {
  var casting = plain()
  bow = Cut { band: :bow, shavings: 16 }
  expect casting.shave([Cut { band: :crown, shavings: 1 }, bow, bow]) fails TooThin { band: :bow }
  expect casting == plain()
}

test "a rough casting is sharp in every tone, and can be made true" (note: Note, seed: Int) {
  var casting = Casting.rough(note, seed)
  expect Tone.all.all(tone => casting.pitch(tone) > posted_pitch(note, tone) + tone.tolerance)
  casting.shave(casting.ideal_cuts())
  expect Tone.all.all(tone => casting.pitch(tone) == posted_pitch(note, tone))
}

test "single shavings in any order sound like the whole cuts" (seed: Int, shuffle: Int) {
  var whole = Casting.rough(:mi, seed), piecemeal = Casting.rough(:mi, seed)
  var rng = random.new(shuffle)
  cuts = Band.all.map(band => Cut { band, shavings: 1 + rng.below(10) })
  whole.shave(cuts)

  var singles = cuts.flat_map(cut => List.filled(cut.shavings, Cut { ..cut, shavings: 1 }))
  rng.shuffle(edit singles)
  for single in singles { piecemeal.shave([single]) }
  expect piecemeal.pitches() == whole.pitches()
}

test "a tone may be at the edge of its tolerance, sharp or flat, and no further" {
  var sharp = plain()
  sharp.shave(sharp.ideal_cuts().filter(cut => cut.band is not :crown))
  sharp.shave([Cut { band: :crown, shavings: 17 }])
  expect sharp.pitch(:hum) == 1205 and sharp.tones_out_of_tolerance() == [:hum]
  sharp.shave([Cut { band: :crown, shavings: 1 }])
  expect sharp.pitch(:hum) == 1203 and sharp.tones_out_of_tolerance() == []

  var flat = copy sharp
  flat.shave([Cut { band: :crown, shavings: 4 }])
  expect flat.pitch(:hum) == 1197 and flat.tones_out_of_tolerance() == []
  flat.shave([Cut { band: :crown, shavings: 1 }])
  expect flat.pitch(:hum) == 1196 and flat.tones_out_of_tolerance() == [:hum]
}

// Saved bells hold only their metal, so changing these numbers would retune the tower's bells.
test "the guide's chart is what ten shavings really do, and each band has its limit" {
  (band, row, shifts, thinnest) = each(
    (Band.crown, "-0.15 -0.06 . -0.02 .", [-15, -6, 0, -2, 0], 120),
    (Band.shoulder, "-0.04 -0.25 -0.03 . -0.02", [-4, -25, -3, 0, -2], 100),
    (Band.waist, "-0.03 . -0.08 -0.40 -0.05", [-3, 0, -8, -40, -5], 110),
    (Band.hip, "-0.02 -0.04 -0.30 -0.08 -0.08", [-2, -4, -30, -8, -8], 160),
    (Band.bow, "-0.02 -0.03 -0.10 -0.06 -0.35", [-2, -3, -10, -6, -35], 280),
    (Band.lip, "+0.05 +0.08 +0.10 +0.12 +0.15", [5, 8, 10, 12, 15], 60),
  )

  chart = help.guide().lines().map(line => line.words().list().join(" "))
  expect chart.has("hum prime tierce quint nominal") and chart.has("{band.name} {row}")

  var casting = plain()
  casting.shave(casting.ideal_cuts() + [Cut { band, shavings: 10 }])
  expect Tone.all.all(tone => casting.pitch(tone) - posted_pitch(:do, tone) == shifts[Int(tone)])
  expect casting.thickness(band) == thinnest
  expect casting.shave([Cut { band, shavings: 1 }]) fails TooThin { band }
}
