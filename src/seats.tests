import ./playing { Game }

const sharpnesses: [[Int; 5]; 5] = [
  [0; 5],
  [-1, -1, 0, 0, 0],
  [0, 3, 0, 0, 0],
  [2, 1, 0, 0, 0],
  [0, 0, 3, 1, 1],
]

type Choice = Int where 0 <= it < 5
type OldTower = List<(Note, Choice)> where it.size <= 20

test "an old yard seats its truest bell of each note, the first on a tie" (accepted: OldTower) {
  var game = Game()
  for (note, choice) in accepted {
    game.put_in_gallery(game.make_sharp_bell("ann", note, sharpnesses[choice]))
  }

  before = copy game.state
  seat_the_truest(edit game.state)
  expect playing.broken_rule(before, game.state, "", game.now) is none
  expect game.state.news.latest == before.news.latest and not game.state.predates_seats()

  errors = [0, 2, 3, 3, 5]
  for at, (note, choice) in accepted {
    is_beaten = accepted[..at].any(
      ((other, rival)) => other == note and errors[rival] <= errors[choice]
    ) or accepted[at..].any(((other, rival)) => other == note and errors[rival] < errors[choice])
    expect game.state.bell(at + 1).place == if is_beaten { :gallery } else { :seat }
  }
}

test "an old yard's ring may be finished, and the gallery isn't seated after its dedication" {
  var game = Game()
  for note in Note.all[..] + Note.all { game.put_in_gallery(game.make_true_bell("ann", note)) }
  seat_the_truest(edit game.state)
  expect game.let_tower_play(Moment.epoch()).contains("Ring 1 is dedicated")

  seat_the_truest(edit game.state)
  expect game.state.seated_bells().is_empty()
}
