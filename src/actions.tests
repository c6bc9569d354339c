import ./playing { Game }

test "a casting goes to its founder's bench" {
  var game = Game()
  expect game.play("ann", "cast sol")
    == "You break the mold off bell 1, a rough sol, and set it on your bench."
  expect game.play("ann", "bells") == "Bell 1 (sol) is on ann's bench."
  expect game.play("bo", "bells") == "You keep no bells."
  expect game.play("bo", "show 1").contains("tierce   432.0 Hz, give or take 0.5")
  expect game.play("bo", "show 2") fails Refusal.no_such_bell(2)
}

test "a player keeps at most five bells" {
  var game = Game()
  game.play_all("ann", ["cast do"; 5])
  expect game.play("ann", "cast do") fails Refusal.hands_full("ann")
  expect game.play("bo", "cast do").contains("bell 6")
}
