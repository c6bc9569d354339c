import ./bell { Place }
import ./casting { Band }
import ./playing { Game }
import ./refusal { Refusal }

const finished = "The ring is finished, and will be dedicated on the hour."

test "true bells of every note agree" {
  var game = Game()
  for note in Note.all {
    _ = game.play("ann", "offer {game.make_true_bell("ann", note)}")
  }

  expect game.play("bo", "tower").ends_with("No two of them disagree.\n{finished}")
  expect game.play("bo", "ring 1 8")
    == "You ring bells 1 and 8 together. Nothing pulses between them."
}

test "a bell that's only just in tolerance is exposed by its neighbors" {
  var game = Game()
  _ = game.make_true_bell("ann", :do)
  game.play_all("ann", ["cut waist 1", "offer 1"])
  _ = game.make_true_bell("bo", :sol)
  expect game.play("bo", "ring 1 2") fails Refusal.not_accepted(2)
  _ = game.play("bo", "offer 2")

  // This waist has a temper of 115%, so its one shaving too many lowers the quint by 0.46 Hz.
  heard = "\n  360.0 Hz, 5 pulses: bell 1's quint is flat of bell 2's prime"
  expect game.play("bo", each("tower", "ring 1 2", "ring 2 1")).ends_with("ten seconds:{heard}")
}

type Slip = Int where -1 <= it <= 1

test "the tower's report agrees with trying every pair of tones" (
  attempts: List<(Note, [Slip; 2])>,
) {
  set_time_limit(120s)
  var game = Game()
  for (note, [crown, waist]) in attempts {
    var slips = playing.slip_in(:crown, crown)
    slips[Int(Band.waist)] = waist
    game.seed += 1
    id = game.make_bell("ann", note, slips)
    expect game.offer_or_leave(id) is not some(:out_of_tolerance(_))
  }

  // This one is far out of tune, but isn't in the tower.
  game.play_all("bo", ["cast do"])

  seated = game.state.bells.all().values().filter(bell => bell.place is :seat)
  sounds = seated.flat_map(bell => {
    Tone.all.map(tone => (posted_pitch(bell.casting.note, tone), bell.casting.pitch(tone)))
  })

  var widest = Map<Tenths, Int>()
  for (posted, high) in sounds {
    for (other, low) in sounds {
      if posted == other and high - low > (widest.get(posted) else 0) {
        widest[posted] = high - low
      }
    }
  }

  found = widest_disagreements(game.state)
  expect found.size == widest.size
  expect Map.of(found, it => (it.flatter.posted, it.sharper.pitch - it.flatter.pitch)) == widest
}

// ## What the players are told

// Hangs a bell that's one shaving off true in one band, if the tower will have it.
fn Game.try_to_hang(edit self, note: Note, band: Band, slip: Slip) {
  @seed += 1
  id = @make_bell("ann", note, playing.slip_in(band, slip))
  _ = @offer_or_leave(id)
}

// Returns why the tower refused the bell, which is then left in the yard.
fn Game.offer_or_leave(edit self, id: BellId) -> Refusal? {
  seated = @ids_in(:seat)
  is_finished = seated.size == 8 and @clashes_among(seated).is_empty()
  _ = @play("ann", "offer {id}") catch Refusal(refusal) {
    expect refusal is :out_of_tolerance(_)
      or if is_finished { refusal is :ring_finished } else { refusal is :not_truer(_, _, _, _) }
    _ = @play("ann", "leave {id}")
    return refusal
  }

  expect not is_finished
  none
}

data Clash { posted: Tenths, pulses: Int, line: Text }

// Tries every tone of these bells against every other, and words each clash.
fn Game.clashes_among(self, ids: [BellId]) -> List<Clash> {
  var clashes = List<Clash>()
  sounds = ids.flat_map(id => Tone.all.map(tone => (id, tone)))
  for (low_id, low_tone) in sounds {
    for (high_id, high_tone) in sounds {
      (low, high) = (@state.bell(low_id).casting, @state.bell(high_id).casting)
      posted = posted_pitch(low.note, low_tone)
      pulses = high.pitch(high_tone) - low.pitch(low_tone)
      if posted != posted_pitch(high.note, high_tone) or pulses <= 0 { continue }
      line = "  {posted / 10}.{posted % 10} Hz, {pulses.with_noun("pulse", "pulses")}: "
        + "bell {low_id}'s {low_tone.name} is flat of bell {high_id}'s {high_tone.name}"
      clashes.push(Clash { posted, pulses, line })
    }
  }

  clashes
}

fn reported_lines(reply: Str) -> List<Text> {
  (_, listed) = reply.cut_text("They disagree, and you count the pulses for ten seconds:\n")
  (listed else "").lines().map(line => copy line)
}

fn Game.ids_in(self, place: Place) -> List<BellId> {
  @state.bells.all().to_list().filter(((_, bell)) => bell.place == place).map(((id, _)) => id)
}

// `tower` has to name one of the widest pairs at each pitch that has any, from the lowest pitch up.
fn Game.expect_whole_report(edit self) {
  clashes = @clashes_among(@ids_in(:seat))
  pitches = Set.of(clashes.map(clash => clash.posted)).keys().sorted()
  lines = reported_lines(@play("bo", "tower"))
  expect lines.size == pitches.size
  for at, posted in pitches {
    here = clashes.filter(clash => clash.posted == posted)
    widest = here.map(clash => clash.pulses).max()
    expect here.any(clash => clash.line == lines[at] and clash.pulses == widest)
  }
}

type Attempts = List<(Note, Band, Slip)> where it.size <= 12

test "tower and ring tell of the same clashes as trying every pair" (attempts: Attempts) {
  var game = Game()
  for (note, band, slip) in attempts { game.try_to_hang(note, band, slip) }
  game.expect_whole_report()

  accepted = game.ids_in(:seat) + game.ids_in(:gallery)
  for at, first in accepted {
    for second in accepted[..at] {
      lines = reported_lines(game.play("bo", "ring {first} {second}"))
      expect lines.sorted() == game.clashes_among([first, second]).map(it => it.line).sorted()
    }
  }
}

test "a tower that disagrees at every pitch that its notes share is told so" {
  var game = Game()
  game.fill_seats_at_odds()
  game.expect_whole_report()
  expect reported_lines(game.play("bo", "tower")).size == 7
}

test "two bells can disagree in all five tones at once, and the tower hears only the seated one" {
  var game = Game()
  _ = game.make_true_bell("ann", :do)
  _ = game.make_true_bell("ann", :do)
  game.play_all("ann", ["cut lip 2", "offer 2", "offer 1"])
  expect game.play("bo", "tower").ends_with("No two of them disagree.")
  expect game.play("bo", each("ring 1 2", "ring 2 1")).ends_with("""
    They disagree, and you count the pulses for ten seconds:
      120.0 Hz, 1 pulse: bell 1's hum is flat of bell 2's hum
      240.0 Hz, 1 pulse: bell 1's prime is flat of bell 2's prime
      288.0 Hz, 2 pulses: bell 1's tierce is flat of bell 2's tierce
      360.0 Hz, 2 pulses: bell 1's quint is flat of bell 2's quint
      480.0 Hz, 2 pulses: bell 1's nominal is flat of bell 2's nominal
    """)
}

test "on a tie, the report names the lowest number as flat and the highest as sharp" {
  var game = Game()
  _ = game.offer_new("ann", :high_do, :shoulder_one_short)
  _ = game.offer_new("ann", :la)
  _ = game.offer_new("ann", :do)
  expect reported_lines(game.play("bo", "tower"))
    == ["  480.0 Hz, 3 pulses: bell 2's tierce is flat of bell 1's prime"]

  game = Game()
  _ = game.offer_new("ann", :la, :hip_one_short)
  _ = game.offer_new("ann", :high_do, :shoulder_one_short)
  _ = game.offer_new("ann", :do)
  expect reported_lines(game.play("bo", "tower"))
    == ["  480.0 Hz, 3 pulses: bell 3's nominal is flat of bell 2's prime"]
}

// ## A finished ring

test "a ring isn't finished with a seat empty, or with any bell at odds" {
  odd_one = each(Note.all)
  var game = Game()
  for note in Note.all {
    if note != odd_one { _ = game.offer_new("ann", note) }
  }

  expect game.play("bo", "tower").ends_with("No two of them disagree.")
  _ = game.offer_new("ann", odd_one, :hip_one_short)
  expect game.play("bo", "tower").contains(" is flat of ") and not is_ring_finished(game.state)
  _ = game.offer_new("ann", odd_one)
  expect game.play("bo", "tower").ends_with(finished)
}

test "a finished ring needn't be true, and refuses even a truer bell" {
  var game = Game()
  game.finish_ring("ann")
  expect game.play("bo", "tower").contains("re: bell 2, 3 pulses from true")
  expect game.offer_new("bo", :re, each(:exact, :hip_one_short)) fails Refusal.ring_finished
  expect game.play("ann", "offer 9") fails Refusal.not_yours
  expect game.offer_new("bo", :re, :hip_two_short) fails Refusal.out_of_tolerance([:tierce])
}
