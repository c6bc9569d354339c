import ./playing { Game, Tuning }

test "a casting goes to its founder's bench" {
  var game = Game()
  expect game.play("ann", "cast sol")
    == "You break the mold off bell 1, a rough sol, and set it on your bench."
  expect game.play("ann", "bells") == "Bell 1 (sol) is on ann's bench."
  expect game.play("bo", "bells") == "You keep no bells."
  expect game.play("bo", "show 1").contains("tierce   432.0 Hz, give or take 0.5")
  expect game.play("bo", "show 2") fails Refusal.no_such_bell(2)
}

test "a player keeps at most five bells" {
  var game = Game()
  game.play_all("ann", ["cast do"; 5])
  expect game.play("ann", "cast do") fails Refusal.hands_full("ann")
  expect game.play("bo", "cast do").contains("bell 6")
}

// ## At the lathe

fn Game.wall(self, id: BellId, band: Band) -> Int { @state.bell(id).casting.thickness(band) }

test "only a bell's keeper can mount it, and only a mounted bell can be cut" {
  var game = Game()
  _ = game.play("ann", "cast do")
  expect game.play("bo", "mount 1") fails Refusal.not_yours
  expect game.play("ann", "cut hip 1") fails Refusal.nothing_mounted
  expect game.play("ann", "mount 1") == "Bell 1 turns on lathe 1."
  expect game.play("bo", "cut hip 1") fails Refusal.nothing_mounted
  expect game.play("ann", "unmount") == "Bell 1 is back on your bench."
  expect game.play("ann", each("unmount", "cut hip 1")) fails Refusal.nothing_mounted
}

test "a cut can take the wall to its limit, and no further" {
  var game = Game()
  game.play_all("ann", ["cast do", "mount 1"])
  left = game.wall(1, :waist) - 110
  expect game.play("ann", "cut waist {left + 1}") fails Refusal.too_thin(:waist)
  expect game.play("ann", "cut waist 1 waist {left - 1}")
    == "Bronze curls away from bell 1.\n  The waist is 11.0 mm thick, with 0 shavings left."
  expect game.play("ann", "cut lip 1 waist 1") fails Refusal.too_thin(:waist)
}

test "mounting a second bell takes the first off, and cuts go to the second" {
  var game = Game()
  game.play_all("ann", ["cast do", "cast re", "mount 1", "mount 2", "cut bow 4"])
  expect game.play("ann", "bells")
    == "Bell 1 (do) is on ann's bench.\nBell 2 (re) is with ann on lathe 1."
  expect game.wall(1, :bow) == game.wall(2, :bow) + 4
}

test "a bell that's mounted again goes to the first empty lathe, which may be its own" {
  var game = Game()
  game.play_all("ann", ["cast do", "mount 1"])
  _ = game.play("bo", "cast do")
  for _ in 0..2 {
    expect game.play("bo", "mount 2") == "Bell 2 turns on lathe 2."
  }

  _ = game.play("ann", "unmount")
  expect game.play("bo", "mount 2") == "Bell 2 turns on lathe 1."
}

test "when every lathe is taken, the one idle the longest is cleared after half an hour" {
  var game = Game()
  for number in 1..=24 {
    game.play_all("p{number}", ["cast do", "mount {number}"])
    game.now += 1s
  }

  game.play_all("p1", ["cut hip 1"])
  game.play_all("ann", ["cast do"])
  game.now = Moment.epoch() + 30m
  expect game.play("ann", "mount 25") fails Refusal.lathes_busy
  game.now += 1s
  expect game.play("ann", "mount 25") == "Bell 25 turns on lathe 2."
  expect game.play("p2", "bells") == "Bell 2 (do) is on p2's bench."
}

test "a clock that's been set back clears nobody's lathe" {
  var game = Game { ..Game(), now: Moment.epoch() + 100_000h }
  for number in 1..=24 { game.play_all("p{number}", ["cast do", "mount {number}"]) }
  game.now = Moment.epoch()
  _ = game.play("ann", "cast do")
  expect game.play("ann", "mount 25") fails Refusal.lathes_busy
}

// ## Trimming

fn game_with_measured_bell() -> Game {
  var game = Game { ..Game(), seed: playing.measured_seed }
  game.play_all("ann", ["cast do", "mount 1"])
  game
}

test "a trim does just what the matching cut does, and makes no news" {
  var by_trim = game_with_measured_bell()
  by_trim.now += 5m
  var by_cut = copy by_trim
  news = by_trim.state.news.latest
  expect by_trim.play("ann", "trim lip 7.0 crown 14.9") == by_cut.play("ann", "cut lip 5 crown 8")
  expect by_trim.state.bell(1) == by_cut.state.bell(1)
  expect by_trim.state.news.latest == news
}

test "a refused trim names the first band that would be too thin, or else one that's thinner" {
  var game = game_with_measured_bell()
  expect game.play("bo", "trim crown 0.0 hip 99.9") fails Refusal.nothing_mounted
  expect game.play("ann", "trim hip 20.1 lip 5.9 crown 11.9") fails Refusal.too_thin(:lip)
  expect game.play("ann", "trim lip 7.0 hip 20.1 crown 99.9") fails Refusal.already_thinner(:hip)
  expect game.play("ann", "trim hip 20.0 crown 15.8") fails Refusal.already_thinner(:crown)
}

test "a trim earns credit only if it cuts" {
  var game = game_with_measured_bell()
  _ = game.make_true_bell("ann", :do)
  _ = game.play("ann", "hand 2 bo")
  expect game.play("bo", "trim crown 13.5") fails Refusal.nothing_mounted
  _ = game.play("bo", "mount 2")
  expect game.play("bo", "trim crown 13.5") == "Bell 2 measures that already. Nothing was cut."

  (crown, tuners) = each(("13.5", "ann"), ("13.4", "ann, bo"))
  game.play_all("bo", ["trim crown {crown}", "offer 2"])
  expect game.play("bo", "show 2").starts_with("Bell 2 (do) is in the tower, tuned by {tuners}.\n")
}

test "a trim keeps its lathe from going idle only if it cuts" {
  ten_o_clock = Moment.epoch() + 10h
  var game = Game { ..Game(), now: ten_o_clock, seed: playing.measured_seed }
  _ = game.play("bo", "cast do")
  game.play_all("ann", ["cast do", "mount 2"])
  game.now = ten_o_clock + 1m
  expect game.play("bo", "mount 1") == "Bell 1 turns on lathe 2."
  game.now = ten_o_clock + 10m
  for number in 3..=24 { game.play_all("p{number}", ["cast do", "mount {number}"]) }

  game.now = ten_o_clock + 20m
  expect game.play("ann", "trim crown 15.6").starts_with("Bronze")
  expect game.play("bo", "trim crown 15.7") == "Bell 1 measures that already. Nothing was cut."

  game.now = ten_o_clock + 32m
  for name in ["cy", "di"] { _ = game.play(name, "cast do") }
  expect game.play("cy", "mount 25") == "Bell 25 turns on lathe 2."
  expect game.play("di", "mount 26") fails Refusal.lathes_busy
}

// ## Changing hands

test "a bell that's handed over keeps its cuts, and its old keeper can't touch it" {
  var game = Game()
  game.play_all("ann", ["cast do", "mount 1", "cut hip 3"])
  expect game.play("ann", "hand 1 cy") fails Refusal.no_such_player("cy")
  expect game.play("ann", "hand 1 ann") fails Refusal.already_yours
  expect game.play("ann", "hand 1 Bo") == "Bell 1 is on bo's bench now."
  expect game.state.bell(1).casting.shaved(:hip) == 3
  expect game.play("ann", "cut hip 1") fails Refusal.nothing_mounted
  expect game.play(
    "ann",
    each("mount 1", "hand 1 bo", "leave 1", "scrap 1"),
  ) fails Refusal.not_yours
  expect game.play("ann", "adopt 1") fails Refusal.not_left
  game.play_all("bo", ["mount 1", "cut hip 1"])
}

test "a bell that's left in the yard goes to whoever adopts it" {
  var game = Game()
  game.play_all("ann", ["cast do", "mount 1", "leave 1"])
  expect game.play("bo", "mount 1") fails Refusal.not_yours
  expect game.play("bo", "adopt 1") == "You wheel bell 1 to your bench."
  expect game.play("ann", "adopt 1") fails Refusal.not_left
}

test "full hands can't be given a bell, and scrapping one frees them" {
  var game = Game()
  game.play_all("ann", ["cast do"; 5])
  game.play_all("bo", ["cast re", "cast mi", "leave 7"])
  expect game.play("bo", "hand 6 ann") fails Refusal.hands_full("ann")
  expect game.play("ann", "adopt 7") fails Refusal.hands_full("ann")
  game.play_all("ann", ["scrap 1", "adopt 7"])
  expect game.play("ann", "show 1").starts_with("Bell 1 (do) is on the scrap heap.")
  expect game.play("bo", "adopt 1") fails Refusal.not_left
}

test "a bench can be shut or opened again and again, and only `bells` tells of it" {
  var game = Game()
  for _ in 0..2 {
    expect game.play("ann", "bench shut") == "Your bench is shut to handovers."
  }

  expect game.play("ann", "bells") == "You keep no bells.\nYour bench is shut to handovers."
  expect game.play("bo", "bells") == "You keep no bells."
  for _ in 0..2 {
    expect game.play("ann", "bench open") == "Your bench is open to handovers."
  }

  expect game.play("ann", "bells") == "You keep no bells."
  expect game.state.news.latest == 0
}

test "a shut bench is the last reason to refuse a handover, except for a full one" {
  var game = Game()
  game.play_all("ann", ["cast do"; 5])
  game.play_all("ann", ["bench shut"])
  game.play_all("bo", ["cast re"])
  expect game.play("bo", "hand 7 ann") fails Refusal.no_such_bell(7)
  expect game.play("bo", "hand 1 ann") fails Refusal.not_yours
  expect game.play("ann", "hand 1 ann") fails Refusal.already_yours
  expect game.play("bo", "hand 6 ann") fails Refusal.bench_shut("ann")
}

// ## The tower

test "the tower refuses a rough bell, and names the tones at fault" {
  var game = Game()
  _ = game.play("ann", "cast do")
  expect game.play("ann", "offer 1") fails Refusal.out_of_tolerance([
    :hum,
    :prime,
    :tierce,
    :quint,
    :nominal,
  ])
  expect game.play("ann", "tower").starts_with("Ring 1, with 0 of its 8 seats filled:")
}

test "an overcut bell is rescued at the lip, and the tower credits both tuners" {
  var game = Game()
  _ = game.make_true_bell("ann", :mi)
  game.play_all("ann", ["cut bow 2", "hand 1 bo"])
  expect game.play("bo", "offer 1") fails Refusal.out_of_tolerance([:nominal])
  game.play_all("bo", ["mount 1", "cut lip 2"])
  expect game.play("ann", "offer 1") fails Refusal.not_yours
  expect game.play("bo", "offer 1").starts_with("Every tone is within tolerance.")
  expect game.play("ann", "show 1").starts_with("Bell 1 (mi) is in the tower, tuned by ann, bo.\n")
  expect game.play("ann", "tower").contains(" from true, tuned by ann, bo.\n  fa: empty.")
}

test "a bell in the tower or the gallery is beyond anyone's reach" {
  var game = Game()
  _ = game.offer_new("ann", :do, :shoulder_one_short)
  if each(false, true) { _ = game.offer_new("bo", :do) }
  expect game.play("ann", "cut hip 1") fails Refusal.nothing_mounted
  expect game.play(
    "ann",
    each("mount 1", "scrap 1", "leave 1", "hand 1 bo", "offer 1"),
  ) fails Refusal.not_yours
  expect game.play("bo", "adopt 1") fails Refusal.not_left
}

test "a truer bell takes the seat, and the other goes to the gallery with its metal and notes" {
  var game = Game()
  expect game.offer_new("ann", :do, :hip_one_short)
    == "Every tone is within tolerance. Bell 1 is hoisted into the tower, and will ring every hour."
  _ = game.play("ann", "note 1 the hip is a shaving short")
  (shown, notes) = (game.play("bo", "show 1"), game.play("bo", "notes 1"))

  expect game.offer_new("bo", :do, :shoulder_one_short)
    .ends_with("hour.\nBell 1 goes to the gallery.")
  expect game.state.news.since(0, "ann")
    .ends_with("* bo hangs bell 2 (do) in the tower! Bell 1 goes to the gallery.\n\n")
  expect game.play("bo", "show 1") == shown.replace("in the tower", "in the gallery")
  expect game.play("bo", "notes 1") == notes
}

test "a bell that's no truer than the sitting one is refused, whether it's sharp or flat" {
  (offered, error) = each((Tuning.crown_one_past, 2), (:crown_one_short, 3), (:hip_one_short, 5))
  var game = Game()
  _ = game.offer_new("ann", :do, :crown_one_past)
  expect game.offer_new("bo", :do, offered) fails Refusal.not_truer(2, error, 1, 2)
  expect game.play("ann", "offer 2") fails Refusal.not_yours
}
