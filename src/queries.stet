// The commands that only look at the yard.
import server/store
import ./bell { Bell, BellId }
import ./casting { Band, Casting }
import ./forks { Fork }
import ./help
import ./pages
import ./player { Name, Player }
import ./protocol { Query }
import ./refusal { Refusal }
import ./rings
import ./scale { Note, Tone, decimal, posted_pitch, pulses }
import ./state { BellIndexes, State }
import ./tower

// Returns the reply.
pub fn run(state: State, player: Name, query: Query) -> Text fails Refusal {
  match query {
    :bells => list_kept(state, player)
    :show(id) => show(state, id)
    :strike => strike(mounted_casting(state, player))
    :listen(tone, against) => listen(mounted_casting(state, player), tone, against)
    :yard(before) => list_yard(state, before)
    :tower => list_tower(state)
    :gallery(before) => list_gallery(state, before)
    :rings(before) => rings.page(state, before)
    :ring(first, second) => tower.ring_together(state, first, second)
    :notes(topic, before) => {
      state.check_topic(topic)
      state.notebook.page(topic, before)
    }
    :guide => help.guide()
    :help => help.commands()
  }
}

fn summary(id: BellId, bell: Bell) -> Text {
  place = match bell.place {
    :bench(keeper) => "on {keeper}'s bench"
    :lathe(keeper, mount) => "with {keeper} on lathe {mount.lathe}"
    :yard => "in the yard, for anyone to adopt"
    :scrap_heap => "on the scrap heap"
    :gallery => "in the gallery, {credit(bell.tuners)}"
    :seat => "in the tower, {credit(bell.tuners)}"
    :dedicated(ring) => "in dedicated ring {ring}, {credit(bell.tuners)}"
  }

  "Bell {id} ({bell.casting.note.label}) is {place}."
}

fn credit(tuners: [Name]) -> Text { "tuned by {tuners.join(", ")}" }

pub fn list_kept(state: State, player: Name) -> Text {
  kept = state.bells_kept_by(player)
  var lines = kept.map(((id, bell)) => summary(id, bell))
  if kept.is_empty() { lines.push("You keep no bells.") }
  if state.is_bench_shut(player) { lines.push("Your bench is shut to handovers.") }
  lines.join("\n")
}

fn list_yard(state: State, before: BellId?) -> Text {
  mounted = state.bells.all_by(it => it.lathe).map(row => "\n  {summary(row.key(), row.value())}")
  lathes = if mounted.is_empty() {
    "The lathes are still."
  } else {
    "At the lathes:{mounted.join("")}"
  }

  left = page_of_bells(state, it => it.in_yard, before, "Waiting for a keeper:", "yard")
    else "No bells are waiting for a keeper."
  "{lathes}\n{left}"
}

fn list_gallery(state: State, before: BellId?) -> Text {
  page_of_bells(state, it => it.in_gallery, before, "In the gallery:", "gallery")
    else "The gallery is empty."
}

// Returns none if the index has no bells at all.
fn page_of_bells(
  state: State,
  index: pure fn(BellIndexes) -> store.Index<BellId>,
  before: BellId?,
  heading: Str,
  command: Str,
) -> Text? {
  if state.bells.all_by(index).first() is none { return none }

  rows = state.bells.all_by(index)
    .before(before)
    .reversed()
    .limit(pages.rows_to_fetch)
    .map(row => (row.key(), summary(row.key(), row.value())))
  pages.render(heading, rows, command)
}

fn list_tower(state: State) -> Text {
  filled = state.seated_bells().size
  var reply = "Ring {state.current_ring()}, with {filled} of its {Note.all.size} seats filled:"
  for note in Note.all { reply.add("\n  {note.label}: {describe_seat(state, note)}.") }
  if filled > 0 { reply.add("\n{tower.ring_all(state)}") }
  if tower.is_ring_finished(state) {
    reply.add("\nThe ring is finished, and will be dedicated on the hour.")
  }

  reply
}

fn describe_seat(state: State, note: Note) -> Text {
  (id, bell) = state.seated(note) else return "empty"
  "bell {id}, {pulses(bell.casting.error())} from true, {credit(bell.tuners)}"
}

fn show(state: State, id: BellId) -> Text {
  bell = state.bell(id)
  var reply = "{summary(id, bell)}\n  band      wall (mm)  shavings off  shavings left"
  for band in Band.all {
    wall = bell.casting.thickness(band)
    shaved = bell.casting.shaved(band)
    left = wall - band.thinnest
    reply.add("\n  {band.name.pad_end(9)}{decimal(wall).pad_start(10)}")
    reply.add("{"{shaved}".pad_start(14)}{"{left}".pad_start(15)}")
    reply.add("  {"#".repeat(left.ceil_div(3))}{".".repeat(shaved.ceil_div(3))}")
  }

  reply.add("\nThe tower wants:")
  for tone in Tone.all {
    wanted = decimal(posted_pitch(bell.casting.note, tone))
    reply.add("\n  {tone.name.pad_end(9)}{wanted} Hz, give or take {decimal(tone.tolerance)}")
  }

  notes = state.notebook.count(:bell(id))
  if notes > 0 {
    reply.add("\nIt has {notes.with_noun("note", "notes")}. To read them: notes {id}")
  }

  reply
}

// ## Measuring

fn mounted_casting(state: State, player: Name) -> Casting {
  (_, bell) = state.mounted_by(player) else fail Refusal.nothing_mounted
  bell.casting
}

table impression(tones_astray: Int) -> Str {
  0     => "It rings sweetly, as one note."
  1     => "It very nearly sings."
  2..=3 => "It rings, but something in it sours."
  else  => "It clangs like a bucket."
}

fn strike(casting: Casting) -> Text {
  var reply = "You strike the bell. {impression(casting.tones_out_of_tolerance().size)}"
  for tone in Tone.all {
    fork = forks.nearest_fork(casting.pitch(tone))
    wanted = decimal(posted_pitch(casting.note, tone))
    reply.add("\n  {tone.name.pad_end(9)}nearest the {fork} fork, and should be {wanted}")
  }

  reply
}

fn listen(casting: Casting, tone: Tone, against: [Fork]) -> Text {
  var reply = "You sound the {tone.name}, and count for ten seconds."
  for fork in against {
    heard = match forks.count_pulses(casting.pitch(tone), fork) {
      some(count) => "{pulses(count).pad_end(11)}{forks.draw_pulses(count)}"
      none => "too fast to count"
    }

    reply.add("\n  fork {fork}: {heard}")
  }

  reply
}

// ## Secrets

type Answer = replied(Text) | refused(Refusal)

fn answer(state: State, player: Name, query: Query) -> Answer {
  :replied(run(state, player, query) catch refusal { return :refused(refusal) })
}

// No query's reply or refusal depends on anyone's password. The game never calls this.
pub fn keeps_passwords_hidden(
  edit state: State,
  player: Name,
  query: Query,
  owner: Name,
  other_hash: Text,
) -> Bool fails nothing {
  claim result

  original = state.players.get(owner) else return true
  var altered = Player(other_hash, original.code)
  altered.bench = original.bench
  before = answer(state, player, query)
  state.players.put(owner, altered)
  before == answer(state, player, query)
}
