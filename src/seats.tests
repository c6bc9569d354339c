import ./playing { Game, Tuning }

type Acceptable = Tuning where it is not :hip_two_short
type OldTower = List<(Note, Acceptable)> where it.size <= 20

test "an old yard seats its truest bell of each note, the first on a tie" (accepted: OldTower) {
  var game = Game()
  for (note, tuning) in accepted {
    game.put_in_gallery(game.make_tuned_bell("ann", note, tuning))
  }

  before = copy game.state
  seat_the_truest(edit game.state)
  expect playing.broken_rule(before, game.state, "", game.now) is none
  expect game.state.news.latest == before.news.latest and not game.state.predates_seats()

  for at, (note, tuning) in accepted {
    is_beaten = accepted[..at].any(
      ((other, rival)) => other == note and rival.error <= tuning.error
    ) or accepted[at..].any(((other, rival)) => other == note and rival.error < tuning.error)
    expect game.state.bell(at + 1).place == if is_beaten { :gallery } else { :seat }
  }
}

test "an old yard's ring may be finished, and the gallery isn't seated after its dedication" {
  var game = Game()
  for note in Note.all[..] + Note.all { game.put_in_gallery(game.make_true_bell("ann", note)) }
  seat_the_truest(edit game.state)
  expect game.let_tower_play(Moment.epoch()).contains("Ring 1 is dedicated")

  seat_the_truest(edit game.state)
  expect game.state.seated_bells().is_empty()
}
