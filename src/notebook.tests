import ./playing { Game }
import ./protocol { ParseError }
import ./refusal { Refusal }

test "anyone can write on a bell, and the notes go with it" {
  var game = Game()
  game.play_all("ann", ["cast do", "note 1  The Hum was 128.7 —  go gently", "leave 1"])
  expect game.play("bo", "note 1 mine now") == "Your note on bell 1 is pinned up."
  expect game.play("bo", "notes 1")
    == "Notes on bell 1, newest first:\n  2. bo: mine now\n  1. ann: The Hum was 128.7 —  go gently"
  expect game.play("bo", "show 1").ends_with("It has 2 notes. To read them: notes 1")
  expect game.play("bo", "notes yard") == "There are no notes to show on the yard."
  expect game.play("bo", each("note 2 hello", "notes 2")) fails Refusal.no_such_bell(2)
}

test "older notes are a page away" {
  var game = Game()
  for number in 1..=21 { _ = game.play("ann", "note YARD tip {number}") }
  expect game.play("bo", "notes yard").ends_with("2. ann: tip 2\nFor older ones: notes yard 2")
  expect game.play("bo", "notes yard 2") == "Notes on the yard, newest first:\n  1. ann: tip 1"
}

test "a note can't be empty, or take over a reader's terminal" {
  var game = Game()
  expect game.play("ann", "note yard ") fails ParseError.misused(:note)
  expect game.play(
    "ann",
    "note yard a{each("\r", "\u{1b}[2J", "\u{202e}")}b",
  ) fails ParseError.unprintable
}
