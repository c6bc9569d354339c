import ./playing { Game }
import ./refusal { Refusal }

fn at(time_of_day: Str) -> Moment {
  time.parse("2027-01-08T{time_of_day}:00Z") else panic("that isn't a time")
}

test "the next hour that's played dedicates a finished ring, once, and a skipped one doesn't" {
  var game = Game()
  game.finish_ring("ann")
  expect game.let_tower_play(at("08:05")) == ""
  expect game.play("bo", "rings") == "No ring has been dedicated yet."

  heard = game.let_tower_play(at("09:04"))
  expect heard.starts_with("* It's 09:00 UTC, and the tower plays its 8 bells:")
  expect heard.ends_with(
    "\nNo two of them disagree.\nRing 1 is dedicated, with thanks to ann. The tower is empty again."
  )

  expect game.let_tower_play(at("10:00"))
    == "* It's 10:00 UTC. The hammers swing in an empty tower."
  expect game.play("bo", "rings") == """
    Dedicated rings:
      Ring 1, on 2027-01-08 at 09:00 UTC: bells 1, 2, 3, 4, 5, 6, 7, 8, tuned by ann.
    """
}

test "a ring that's finished just after the hour has been played waits for the next" {
  var game = Game()
  _ = game.let_tower_play(at("13:00"))
  game.finish_ring("ann")
  expect game.let_tower_play(at("13:04")) == ""
  expect game.let_tower_play(at(each("14:00", "12:00"))).contains("Ring 1 is dedicated")
}

test "everyone who cut any of the eight is thanked once, in order, and nobody else is" {
  var game = Game(["ann", "bo", "cy", "al", "42"])
  _ = game.offer_new("ann", :do, :shoulder_one_short)
  for note in Note.all {
    id = game.make_tuned_bell("cy", note, :crown_one_short)
    helper: Name = if note is :la { "42" } else { "al" }
    _ = game.play("cy", "hand {id} {helper}")
    game.play_all(helper, ["mount {id}", "cut crown 1", "hand {id} bo"])
    _ = game.play("bo", "offer {id}")
  }

  expect game.let_tower_play(at("13:00")).contains("with thanks to 42, al, cy. ")
  expect game.play("bo", "rings").ends_with("tuned by 42, al, cy.")
}

test "a dedicated bell can be heard, but is beyond anyone's reach" {
  var game = Game()
  game.finish_ring("ann")
  shown = game.play("bo", "show 2")
  _ = game.let_tower_play(at("13:00"))
  expect game.offer_new("bo", :re).ends_with("every hour.")
  expect game.play("bo", "show 2") == shown.replace("in the tower", "in dedicated ring 1")
  expect game.play("bo", "ring 2 9").count(" is flat of ") == 2
  expect game.play("bo", "adopt 2") fails Refusal.not_left
  expect game.play(
    "ann",
    each("mount 2", "scrap 2", "leave 2", "hand 2 bo", "offer 2"),
  ) fails Refusal.not_yours
}

test "rings are numbered from 1, and listed a page at a time" {
  var game = Game()
  for hour in 1..=21 {
    game.finish_ring("ann")
    expect game.let_tower_play(at("00:00") + 1h * hour).contains("Ring {hour} is dedicated")
  }

  lines = game.play("bo", "rings").lines().map(line => copy line)
  expect lines.size == 22 and lines[21] == "For older ones: rings 2"
  expect lines[1].starts_with("  Ring 21, on 2027-01-08 at 21:00 UTC: bells 161, 162, ")
  expect game.play("bo", "rings 2")
    .starts_with("Dedicated rings:\n  Ring 1, on 2027-01-08 at 01:00")
  expect game.play("bo", "rings 21").lines().size == 21
  expect game.play("bo", "rings 1") == "Dedicated rings:\n  None that old. For the newest: rings"
  expect game.play("bo", "tower").starts_with("Ring 22, with 0 of its 8 seats filled:")
}
