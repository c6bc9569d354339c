// Plays generated offers and hours on the game and on a plain list of bells, which follows
// README.md and NOTES.md. The list knows a bell only by how sharp its tones are.
import ./playing { Game, Tuning }
import ./refusal { Refusal }
import ./scale { Note, Tone, posted_pitch }

// Chance alone would seldom fill the seats, so one step offers a bell of every note.
type Step = offer(Note, Tuning) | offer_all(Tuning) | offer_all_true | hour | skipped_hour
type Steps = List<Step> where it.size <= 12

data PlainBell { note: Note, sharpness: [Int; 5], whereabouts: Text }

const seated = "in the tower"

fn PlainBell.error(self) -> Int { @sharpness.sum(pulses => pulses.abs()) }

fn PlainBell.disagrees_with(self, other: PlainBell) -> Bool {
  Tone.all.any(ours => Tone.all.any(theirs => {
    posted_pitch(@note, ours) == posted_pitch(other.note, theirs)
      and @sharpness[Int(ours)] != other.sharpness[Int(theirs)]
  }))
}

data Model { bells: List<PlainBell> = [], rings: Int = 0 }

fn Model.is_finished(self) -> Bool {
  ring = @bells.filter(bell => bell.whereabouts == seated)
  ring.size == 8 and not ring.any(a => ring.any(b => a.disagrees_with(b)))
}

// A bell that's refused is left in the yard.
fn Model.offer(edit self, note: Note, tuning: Tuning) -> Refusal? {
  bell = PlainBell { note, sharpness: tuning.sharpness, whereabouts: "in the yard" }
  @bells.push(bell)
  if tuning is :hip_two_short { return Refusal.out_of_tolerance([:tierce]) }
  if @is_finished() { return Refusal.ring_finished }
  if @bells.find_where(other => other.note == note and other.whereabouts == seated) is some(at) {
    if bell.error() >= @bells[at].error() {
      return Refusal.not_truer(@bells.size, bell.error(), at + 1, @bells[at].error())
    }

    @bells[at].whereabouts = "in the gallery"
  }

  @bells[@bells.size - 1].whereabouts = seated
  none
}

// Returns whether a ring is dedicated.
fn Model.play_hour(edit self) -> Bool {
  if not @is_finished() { return false }
  @rings += 1
  for edit bell in @bells {
    if bell.whereabouts == seated { bell.whereabouts = "in dedicated ring {@rings}" }
  }

  true
}

fn offer_to_both(edit game: Game, edit model: Model, notes: [Note], tuning: Tuning) {
  for note in notes {
    var refusal: Refusal? = none
    _ = game.offer_new("ann", note, tuning) catch Refusal(reason) {
      refusal = reason
      game.play("ann", "leave {game.state.bells.size()}")
    }

    expect refusal == model.offer(note, tuning)
  }
}

test "the tower agrees with a plain list of bells" (steps: Steps) {
  set_time_limit(120s)
  var game = Game(), model = Model {}
  for at, step in steps {
    hour = Moment.epoch() + 1h * at
    match step {
      :offer(note, tuning) => offer_to_both(edit game, edit model, [note], tuning)
      :offer_all(tuning) => offer_to_both(edit game, edit model, Note.all, tuning)
      :offer_all_true => offer_to_both(edit game, edit model, Note.all, :exact)
      :hour => expect game.let_tower_play(hour).contains("is dedicated") == model.play_hour()
      :skipped_hour => expect game.let_tower_play(hour + 5m) == ""
    }

    listing = game.play("bo", "tower")
    expect listing.starts_with("Ring {model.rings + 1},")
    expect listing.contains("The ring is finished") == model.is_finished()
    for index, bell in model.bells {
      expect game.play("bo", "show {index + 1}")
        .starts_with("Bell {index + 1} ({bell.note.label}) is {bell.whereabouts},")
    }
  }
}
