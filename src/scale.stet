// The notes that the tower wants, the tones that each bell sounds, and the posted tolerances.
//
// The scale is in just intonation, so true bells share some of their tones exactly. The quint of
// do is the prime of sol, for instance.

// A pitch, or the gap between two, in tenths of a hertz.
pub type Tenths = Int

pub table Note | label: Str | prime_hertz: Int {
  do           | "do"       | 240
  re           | "re"       | 270
  mi           | "mi"       | 300
  fa           | "fa"       | 320
  sol          | "sol"      | 360
  la           | "la"       | 400
  ti           | "ti"       | 450
  high_do      | "high-do"  | 480
}

// `ratio` is to the prime, in tenths.
pub table Tone | ratio: Int | tolerance: Tenths {
  hum          | 5          | 3
  prime        | 10         | 4
  tierce       | 12         | 5
  quint        | 15         | 8
  nominal      | 20         | 5
}

pub fn posted_pitch(note: Note, tone: Tone) -> Tenths { note.prime_hertz * tone.ratio }

expect posted_pitch(:do, :hum) == 1200
expect posted_pitch(:do, :quint) == posted_pitch(:sol, :prime)
expect posted_pitch(:la, :tierce) == posted_pitch(:high_do, :prime)

// Writes tenths of a hertz or of a millimeter, as in 12.5.
pub fn decimal(tenths: Int) -> Text {
  require tenths >= 0

  "{tenths / 10}.{tenths % 10}"
}

expect decimal(1205) == "120.5" and decimal(3) == "0.3"

pub fn pulses(gap: Tenths) -> Text { gap.with_noun("pulse", "pulses") }
