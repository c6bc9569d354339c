import ./playing { Game }
import ./scale { Note }

test "measuring needs a bell on your own lathe" {
  var game = Game()
  game.play_all("ann", ["cast do", "mount 1"])
  expect game.play("bo", each("strike", "listen hum 120")) fails Refusal.nothing_mounted
}

test "the replies give a tone's nearest fork and its pulses" (seed: Int, tone: Tone) {
  var game = Game { ..Game(), seed }
  game.play_all("ann", ["cast fa", "mount 1"])
  pitch = game.state.bell(1).casting.pitch(tone)
  below = pitch / 50 * 5
  nearest = if pitch % 50 < 25 { below } else { below + 5 }

  struck = game.play("ann", "strike")
  expect struck.starts_with("You strike the bell. It clangs like a bucket.")
  expect struck.contains("{tone.name.pad_end(9)}nearest the {nearest} fork")

  heard = game.play("ann", "listen {tone.name} {below} {below + 5} {below + 15}")
  expect heard.contains("fork {below}: {pitch % 50} pulse")
  expect heard.contains("fork {below + 5}: {50 - pitch % 50} pulse")
  expect heard.ends_with("fork {below + 15}: too fast to count")
}

test "a bell sours with two or three tones out of tolerance, and clangs with four" {
  (cuts, astray, sound) = each<(Str, List<Tone>, Str)>(
    ("crown 10", [:hum, :prime], "It rings, but something in it sours."),
    ("crown 10 bow 2", [:hum, :prime, :nominal], "It rings, but something in it sours."),
    ("crown 10 bow 2 hip 2", [:hum, :prime, :tierce, :nominal], "It clangs like a bucket."),
  )

  var game = Game { ..Game(), seed: playing.ordinary_seed }
  _ = game.make_true_bell("ann", :do)
  _ = game.play("ann", "cut {cuts}")
  expect game.play("ann", "offer 1") fails Refusal.out_of_tolerance(tones) and tones == astray
  expect game.play("ann", "strike").starts_with("You strike the bell. {sound}\n")
}

type Slip = Int where -10 <= it <= 10

test "each tone of a worked bell is heard as it is, against every fork" (
  seed: Int,
  note: Note,
  slips: [Slip; 5],
) {
  var game = Game { ..Game(), seed }

  // These two are there to be heard by mistake.
  game.play_all("bo", ["cast {note.label}", "mount 1"])
  _ = game.play("ann", "cast {note.label}")

  var past_true = playing.no_slips
  for at, slip in slips { past_true[at] = slip }
  id = game.make_bell("ann", note, past_true)
  casting = game.state.bell(id).casting

  struck = game.play("ann", "strike").lines().map(line => copy line)
  expect struck.size == 6
  for tone in Tone.all {
    pitch = casting.pitch(tone)
    wanted = posted_pitch(note, tone) / 10
    expect struck[1 + Int(tone)]
      == "  {tone.name.pad_end(9)}nearest the {(pitch + 25) / 50 * 5} fork, and should be {wanted}.0"

    for fork in 100..=1000 by 5 {
      gap = (pitch - 10 * fork).abs()
      heard = if gap > 60 { "too fast to count" } else { "{gap} pulse" }
      expect game.play("ann", "listen {tone.name} {fork}").starts_with(
        "You sound the {tone.name}, and count for ten seconds.\n  fork {fork}: {heard}"
      )
    }
  }
}

test "the drawing swells once a second for every ten pulses" {
  var game = Game()
  _ = game.make_true_bell("ann", :do)
  expect game.play("ann", "listen hum 120 125") == """
    You sound the hum, and count for ten seconds.
      fork 120: 0 pulses   OOOOOOOOOOOOOOOOOOOOOOOOOOOOOOOOOOOOOOOO
      fork 125: 50 pulses  {"Oo.._..o".repeat(5)}
    """
}

test "each band has just the shavings left that show says" (seed: Int, band: Band) {
  var game = Game { ..Game(), seed }
  game.play_all("ann", ["cast do", "mount 1", "cut {band.name} 3"])
  row = playing.read_band(game.play("bo", "show 1"), band)
  expect row.shaved == 3 and row.wall == game.state.bell(1).casting.thickness(band)
  expect game.play("ann", "cut {band.name} {row.left + 1}") fails Refusal.too_thin(band)
  expect game.play("ann", "cut {band.name} {row.left}").ends_with("with 0 shavings left.")
}

test "show draws the shavings that a band has left, and those that are off" {
  var game = Game { ..Game(), seed: playing.measured_seed }
  game.play_all("ann", ["cast do", "mount 1"])
  expect game.play("ann", "show 1")
    .contains("\n  crown          15.7             0             37  #############\n")
  _ = game.play("ann", "cut crown 8")
  expect game.play("ann", "show 1")
    .contains("\n  crown          14.9             8             29  ##########...\n")
}

test "the yard lists the lathes, and pages through the bells that were left" {
  var game = Game()
  expect game.play("bo", "yard") == "The lathes are still.\nNo bells are waiting for a keeper."
  for id in 1..=21 { game.play_all("ann", ["cast ti", "leave {id}"]) }
  game.play_all("ann", ["cast do", "mount 22"])
  expect game.play("bo", "yard")
    .ends_with("Bell 2 (ti) is in the yard, for anyone to adopt.\nFor older ones: yard 2")
  expect game.play("bo", "yard 2") == """
    At the lathes:
      Bell 22 (do) is with ann on lathe 1.
    Waiting for a keeper:
      Bell 1 (ti) is in the yard, for anyone to adopt.
    """
}

test "the tower lists its seats, and reports only once one is filled" {
  var game = Game()
  expect game.play("bo", "tower")
    == "Ring 1, with 0 of its 8 seats filled:{Note.all.map(note => "\n  {note.label}: empty.").join("")}"

  _ = game.offer_new("ann", :do, :hip_one_short)
  expect game.play("bo", "tower") == """
    Ring 1, with 1 of its 8 seats filled:
      do: bell 1, 5 pulses from true, tuned by ann.
      re: empty.
      mi: empty.
      fa: empty.
      sol: empty.
      la: empty.
      ti: empty.
      high-do: empty.
    No two of them disagree.
    """
}

test "a page from before the oldest bell doesn't say that there are none" {
  var game = Game()
  _ = game.offer_new("ann", :do, :shoulder_one_short)
  game.play_all("ann", ["cast re", "leave 2", "note 2 free to a good home"])
  _ = game.offer_new("ann", :do)
  expect game.play("bo", "gallery 1") == "In the gallery:\n  None that old. For the newest: gallery"
  expect game.play("bo", "yard 2")
    == "The lathes are still.\nWaiting for a keeper:\n  None that old. For the newest: yard"
  expect game.play("bo", "notes 2 1")
    == "Notes on bell 2, newest first:\n  None that old. For the newest: notes 2"
}

test "every page has the newest entries before its number, and only an empty list says so" {
  size = each(0, 1, 20, 21, 41)
  var game = Game()
  for _ in 0..size {
    id = game.make_true_bell("ann", :do)
    game.put_in_gallery(id)
    game.play_all("ann", ["cast re", "leave {id + 1}", "note yard hello"])
  }

  lists = [
    ("gallery", List.filled_by(size, i => 2 * i + 1), "The gallery is empty."),
    ("yard", List.filled_by(size, i => 2 * i + 2), "No bells are waiting"),
    ("notes yard", List.filled_by(size, i => i + 1), "There are no notes"),
  ]

  for (command, numbers, if_empty) in lists {
    for before in 0..=2 * size + 1 {
      reply = game.play("bo", "{command} {before}")
      older = numbers.filter(number => number < before)
      expect listed_numbers(reply) == older.last_items(20).reversed()
      expect reply.contains("For older ones") == (older.size > 20)
      expect reply.contains(if_empty) == (size == 0)
    }
  }
}

// The first number on each indented line.
fn listed_numbers(reply: Str) -> List<Int> {
  entries = reply.lines().filter(line => line.starts_with("  "))
  entries.filter_map(
    line => line.words().filter_map(word => word.trim_suffix(".").to_int()).first()
  )
}
