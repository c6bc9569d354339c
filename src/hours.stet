// The tower's clock, which plays the bells at the top of every hour.
import tasks
import server/rules
import server/saved_state
import ./rings
import ./scale { Note }
import ./state { State, database }
import ./tower

// An hour that couldn't be played this soon, as when the server was down, is skipped.
const latest_start = 5m
const rows_per_tune = 4

// Runs until it's canceled. It looks every second, so that it follows a clock that's been reset.
pub fn keep_time() {
  // Players who fill the store's memory don't silence the tower.
  claim before play_if_due(_, _) { saved_state.Tx.allow_when_full called }

  while tasks.sleep(1s) is :woke {
    if due_hour(database.state(), Clock.now()) is none { continue }
    database.change(rules.no_caller(), (state, tx) => {
      tx.allow_when_full()
      play_if_due(edit state, tx.now)
    }) catch e {
      Log.line("the tower can't play: {e}")
    }
  }
}

fn due_hour(state: State, now: Moment) -> Moment? {
  // An hour is due throughout its first five minutes, until it has been played. The date matters
  // only because `round_down` stops at the earliest Moment, some 18,000 years ago.
  claim if now >= Moment.epoch() {
    (result is not none)
      == (now.ms() % 3_600_000 < 300_000 and state.last_hour_played != now.round_down(1h))
  }

  hour = now.round_down(1h)
  if now - hour < latest_start and state.last_hour_played != hour { hour } else { none }
}

// The hour is saved along with its news and any dedication, so a restart doesn't play it twice.
pub fn play_if_due(edit state: State, now: Moment) {
  // A due hour is announced once, and then isn't due again at any time within it.
  claim state.news.latest
    == (old state).news.latest + if due_hour(old state, now) is none { 0 } else { 1 }

  claim if now >= Moment.epoch() and due_hour(old state, now) is some(hour) {
    every later: Moment {
      if hour <= later and later - hour < 1h { due_hour(state, later) is none }
    }
  }

  hour = due_hour(state, now) else return
  state.last_hour_played = hour
  var item = performance(state, hour.seconds().floor_div(3600).floor_mod(24))
  if tower.is_ring_finished(state) { item.add("\n{rings.dedicate(edit state, hour)}") }
  state.news.announce(none, item)
}

fn performance(state: State, hour_of_day: Int) -> Text {
  time = "{hour_of_day.zero_pad(2)}:00 UTC"
  seated = state.seated_bells().size
  if seated == 0 { return "It's {time}. The hammers swing in an empty tower." }

  var text = "It's {time}, and the tower plays its {seated.with_noun("bell", "bells")}:"
  for line in 0..rows_per_tune {
    row = plain_hunt(hour_of_day * rows_per_tune + line)
    strokes = row.map(note => if state.seated(note) is none { "." } else { note.label })
    text.add("\n  {strokes.map(stroke => stroke.pad_end(8)).join("").trim_end()}")
  }

  "{text}\n{tower.ring_all(state)}"
}

// The simplest pattern of change ringing. It starts from the highest note down, and at each change
// neighbors swap places, with the outer two resting every other time.
fn plain_hunt(changes: Int) -> List<Note> {
  var row = Note.all.reversed()
  for change in 0..changes {
    for place in change % 2..row.size - 1 by 2 { row.swap(place, place + 1) }
  }

  row
}
