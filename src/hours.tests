import ./playing { Game }

expect plain_hunt(1) == [:ti, :high_do, :sol, :la, :mi, :fa, :do, :re]
expect plain_hunt(8) == Note.all.map(note => note) and plain_hunt(16) == plain_hunt(0)

test "the hour's tune has gaps for missing notes, and exposes a disagreement" {
  var game = Game()
  _ = game.make_bell("ann", :do, playing.slip_in(:waist, 1))
  _ = game.play("ann", "offer 1")
  _ = game.make_true_bell("ann", :sol)
  _ = game.play("ann", "offer 2")
  play_if_due(edit game.state, Moment.epoch() + 28h)
  expect game.state.news.since(0, "ann").trim_end() == """
    * It's 04:00 UTC, and the tower plays its 2 bells:
      .       .       .       sol     .       .       .       do
      .       .       sol     .       .       .       do      .
      .       sol     .       .       .       do      .       .
      sol     .       .       .       do      .       .       .
    They disagree, and you count the pulses for ten seconds:
      360.0 Hz, 5 pulses: bell 1's quint is flat of bell 2's prime
    """
}

test "everyone is told all of the tower's disagreements, at every hour of the day" {
  var game = Game()
  game.fill_seats_at_odds()

  report = tower.ring_all(game.state)
  expect report.count(" is flat of ") == 7 and game.play("bo", "tower").ends_with(report)
  for hour in 0..24 {
    told = game.state.news.latest
    play_if_due(edit game.state, Moment.epoch() + 1h * hour)
    for player in ["ann", "bo"] {
      heard = game.state.news.since(told, player)
      expect heard.starts_with("* It's {hour.zero_pad(2)}:00 UTC, and the tower plays its 8 bells:")
      expect heard.ends_with("\n{report}\n\n")
    }
  }
}

test "an hour is played once, and not when it's long past" {
  var state = State {}
  for (elapsed, plays) in [(0s, 1), (1s, 1), (-1s, 1), (2s, 1), (65m, 1), (2h + 299s, 2)] {
    play_if_due(edit state, Moment.epoch() + 12h + elapsed)
    expect state.news.latest == plays
  }
}

test "a clock that was far ahead doesn't silence the tower once it's put right" {
  var state = State {}
  play_if_due(edit state, Moment.epoch() + 100_000h)
  play_if_due(edit state, Moment.epoch() + 1h)
  expect state.news.latest == 2
}
