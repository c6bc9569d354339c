// Measuring by ear. A tone and a fork that sound together pulse once a second for each hertz
// between them, which tells how far apart they are, but not which is higher.
import ./casting { Casting }
import ./scale { Tenths, Tone }

pub const fork_step = 5
pub const lowest_fork = 100
pub const highest_fork = 1_000

// A tuning fork, named by its pitch in hertz.
pub type Fork = Int where lowest_fork <= it <= highest_fork and it % fork_step == 0

const most_countable = 60

// Returns the pulses in ten seconds, or none if they're too fast to count.
pub fn count_pulses(pitch: Tenths, fork: Fork) -> Int? {
  claim (result is none) == (pitch > 10 * fork + 60 or pitch < 10 * fork - 60)
  claim if result is some(count) {
    count >= 0 and (pitch == 10 * fork + count or pitch == 10 * fork - count)
  }

  count = (pitch - 10 * fork).abs()
  if count <= most_countable { count } else { none }
}

// Two different forks that give the same counts are hearing the same pitch, so a player can always
// work it out exactly.
pub proof fn two_forks_settle_it(a: Tenths, b: Tenths, first: Fork, second: Fork) {
  require first != second
  require count_pulses(a, first) is not none and count_pulses(a, second) is not none
  require count_pulses(a, first) == count_pulses(b, first)
  require count_pulses(a, second) == count_pulses(b, second)

  claim a == b
}

// Every tone that a bell can sound has two such forks: the ones on either side of it.
pub proof fn two_forks_are_in_reach(casting: Casting, tone: Tone) {
  spec pitch = casting.pitch(tone)
  spec below = pitch / 50 * 5

  claim Fork.of(below) is some(lower)
    and Fork.of(below + 5) is some(upper)
    and count_pulses(pitch, lower) is not none
    and count_pulses(pitch, upper) is not none
}

pub fn nearest_fork(pitch: Tenths) -> Fork {
  require 10 * lowest_fork <= pitch <= 10 * highest_fork

  claim -25 <= pitch - 10 * result <= 25

  (pitch + 5 * fork_step) / (10 * fork_step) * fork_step
}

// Draws how the loudness swells and fades in the first second.
pub fn draw_pulses(count: Int) -> Text {
  swell = "Oo..__..oO"
  columns = 40
  var drawing = ""
  for column in 0..columns { drawing.push(swell[(column * count / columns) % swell.size]) }
  drawing
}

expect count_pulses(1287, 130) == 13 and count_pulses(1313, 130) == 13
expect count_pulses(1360, 130) == 60 and count_pulses(1361, 130) is none
expect nearest_fork(1274) == 125 and nearest_fork(1275) == 130
expect draw_pulses(0) == "O".repeat(40)
expect draw_pulses(40) == "Oo..__..oO".repeat(4)
