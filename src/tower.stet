// How the tower's bells sound together. Two bells disagree when they should share a pitch and
// don't quite, which can happen even though each is within tolerance.
import ./bell { Bell, BellId }
import ./scale { Note, Tenths, Tone, decimal, posted_pitch, pulses }
import ./state { State }

// One tone of one bell.
data Voice { bell: BellId, tone: Tone, posted: Tenths, pitch: Tenths }

data Disagreement { flatter: Voice, sharper: Voice }

fn voices(id: BellId, bell: Bell) -> List<Voice> {
  claim every tone: Tone {
    result.get(Int(tone)) is some(voice)
      and (voice.bell, voice.tone) == (id, tone)
      and voice.posted == posted_pitch(bell.casting.note, tone)
      and voice.pitch == bell.casting.pitch(tone)
  }

  Tone.all.map(tone => voice_of(id, bell, tone))
}

fn voice_of(id: BellId, bell: Bell, tone: Tone) -> Voice {
  Voice {
    bell: id,
    tone,
    posted: posted_pitch(bell.casting.note, tone),
    pitch: bell.casting.pitch(tone),
  }
}

fn disagreement(a: Voice, b: Voice) -> Disagreement? {
  claim (result is not none) == (a.posted == b.posted and a.pitch != b.pitch)
  claim if result is some(found) {
    found.flatter.pitch < found.sharper.pitch
      and ((found.flatter, found.sharper) == (a, b) or (found.flatter, found.sharper) == (b, a))
  }

  if a.posted != b.posted or a.pitch == b.pitch { return none }
  if a.pitch < b.pitch {
    Disagreement { flatter: a, sharper: b }
  } else {
    Disagreement { flatter: b, sharper: a }
  }
}

fn Disagreement.describe(self) -> Text {
  gap = pulses(@sharper.pitch - @flatter.pitch)
  "{decimal(@flatter.posted)} Hz, {gap}: bell {@flatter.bell}'s {@flatter.tone.name} is flat of "
    + "bell {@sharper.bell}'s {@sharper.tone.name}"
}

fn report(found: [Disagreement], if_none: Str) -> Text {
  // Each disagreement gets a line, and none is left out.
  claim if not found.is_empty() {
    result.bytes.ends_with(found.flat_map(each_one => "\n  {each_one.describe()}".bytes))
  }

  if found.is_empty() { return if_none }
  var text = "They disagree, and you count the pulses for ten seconds:"
  for each_one in found { text.add("\n  {each_one.describe()}") }
  text
}

// ## Two bells

fn disagreements_between(ours: [Voice], theirs: [Voice]) -> List<Disagreement> {
  // No pair that disagrees is missed.
  claim every a in ours {
    every b in theirs {
      if disagreement(a, b) is some(found) { result.has(found) }
    }
  }

  // Nor is one made up.
  claim every found in result {
    any a in ours {
      any b in theirs { disagreement(a, b) == found }
    }
  }

  ours.flat_map(a => theirs.filter_map(b => disagreement(a, b)))
}

pub fn ring_together(state: State, first: BellId, second: BellId) -> Text {
  ours = voices(first, state.accepted_bell(first))
  theirs = voices(second, state.accepted_bell(second))
  found = disagreements_between(ours, theirs)
  "You ring bells {first} and {second} together. {report(found, "Nothing pulses between them.")}"
}

// ## The whole tower

fn all_posted_pitches() -> List<Tenths> {
  var pitches = Note.all.flat_map(note => Tone.all.map(tone => posted_pitch(note, tone))).sorted()
  pitches.dedup()
  pitches
}

const posted_pitches: List<Tenths> = all_posted_pitches()

fn seated_voices(state: State) -> List<Voice> {
  state.seated_bells().flat_map(((id, bell)) => voices(id, bell))
}

// Returns the two voices that are furthest apart, at each pitch where any two differ.
fn widest_disagreements(state: State) -> List<Disagreement> {
  all = seated_voices(state)
  posted_pitches.filter_map(posted => {
    here = all.filter(voice => voice.posted == posted)
    flattest = try here.min_by(voice => (voice.pitch, voice.bell))
    sharpest = try here.max_by(voice => (voice.pitch, voice.bell))
    disagreement(flattest, sharpest)
  })
}

pub fn ring_all(state: State) -> Text {
  report(widest_disagreements(state), "No two of them disagree.")
}

// ## A finished ring

// Both seats are filled, and wherever their bells should share a pitch, they do.
spec fn are_in_accord(state: State, first: Note, second: Note) -> Bool {
  (_, a) = state.seated(first) else return false
  (_, b) = state.seated(second) else return false
  every ours: Tone {
    every theirs: Tone {
      if posted_pitch(first, ours) == posted_pitch(second, theirs) {
        a.casting.pitch(ours) == b.casting.pitch(theirs)
      }
    }
  }
}

fn seats_agree(state: State, first: Note, second: Note) -> Bool {
  claim result == are_in_accord(state, first, second)

  (our_id, our_bell) = state.seated(first) else return false
  (their_id, their_bell) = state.seated(second) else return false
  Tone.all.all(ours => Tone.all.all(theirs => {
    disagreement(voice_of(our_id, our_bell, ours), voice_of(their_id, their_bell, theirs)) is none
  }))
}

pub fn is_ring_finished(state: State) -> Bool {
  claim result == every first: Note {
    every second: Note { are_in_accord(state, first, second) }
  }

  Note.all.all(first => Note.all.all(second => seats_agree(state, first, second)))
}
