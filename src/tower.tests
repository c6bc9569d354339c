import ./playing { Game }
import ./refusal { Refusal }

test "true bells of every note agree" {
  var game = Game()
  for note in Note.all {
    _ = game.play("ann", "offer {game.make_true_bell("ann", note)}")
  }

  expect game.play("bo", "tower").ends_with("No two of them disagree.")
  expect game.play("bo", "ring 1 8")
    == "You ring bells 1 and 8 together. Nothing pulses between them."
}

test "a bell that's only just in tolerance is exposed by its neighbors" {
  var game = Game()
  _ = game.make_true_bell("ann", :do)
  game.play_all("ann", ["cut waist 1", "offer 1"])
  _ = game.make_true_bell("bo", :sol)
  expect game.play("bo", "ring 1 2") fails Refusal.not_hung(2)
  _ = game.play("bo", "offer 2")

  // This waist has a temper of 115%, so its one shaving too many lowers the quint by 0.46 Hz.
  heard = "\n  360.0 Hz, 5 pulses: bell 1's quint is flat of bell 2's prime"
  expect game.play("bo", each("tower", "ring 1 2", "ring 2 1")).ends_with("ten seconds:{heard}")
}

type Slip = Int where -1 <= it <= 1

test "the tower's report agrees with trying every pair of tones" (
  attempts: List<(Note, [Slip; 2])>,
) {
  var game = Game()
  for (note, slips) in attempts {
    game.seed += 1
    id = game.make_bell("ann", note, [slips[0], 0, slips[1], 0, 0, 0])
    _ = game.play("ann", "offer {id}")
  }

  // This one is far out of tune, but isn't in the tower.
  game.play_all("bo", ["cast do"])

  hung = game.state.bells.all().values().filter(bell => bell.place is :tower)
  sounds = hung.flat_map(bell => {
    Tone.all.map(tone => (posted_pitch(bell.casting.note, tone), bell.casting.pitch(tone)))
  })

  var widest = Map<Tenths, Int>()
  for (posted, high) in sounds {
    for (other, low) in sounds {
      if posted == other and high - low > (widest.get(posted) else 0) {
        widest[posted] = high - low
      }
    }
  }

  found = widest_disagreements(game.state)
  expect found.size == widest.size
  expect Map.of(found, it => (it.flatter.posted, it.sharper.pitch - it.flatter.pitch)) == widest
}
