// Replies that the scenes expect in several places. They're written out apart from the server's
// own, so that a change to its words fails a test.

pub const needs_an_option =
  "This yard is by invitation. Give --invitations FILE, or --open to let anyone join."

// ## At the gate

pub const not_signed_in = "No: begin with join or login."
pub const not_text = "No: a line has to be UTF-8 text, with no control characters."
pub const too_long_at_gate = "You've been at the gate too long. Goodbye."
pub const wrong_password = "No: wrong name or password."
pub const too_many_guesses = "No: too many wrong passwords, or the gate is busy. Try later."
pub const name_taken = "No: that name is taken."
pub const not_invited = "No: that invitation isn't valid."
pub const too_many_joins = "No: too many have joined from your address. Try later."
pub const weak_password = "No: a password needs 8 characters or more, and can't be a common one."
pub const long_password = "No: a password can have 256 bytes at most."
pub const password_is_name = "No: a password can't be your name."

// ## In the yard

pub const rest_a_while = "No: you've done a great deal this hour. Rest a while."
pub const not_recorded = "No: the yard can't record that now, so nothing was done."
pub const not_yours = "No: that bell isn't in your keeping."
pub const not_left = "No: that bell hasn't been left in the yard."
pub const adopted_ten = "No: you've adopted ten bells in the last hour. Try later."
pub const nothing_mounted = "No: you have no bell on a lathe. Mount one first."
pub const measures_that = "Bell 1 measures that already. Nothing was cut."
pub const empty_gallery = "The gallery is empty."
pub const no_rings = "No ring has been dedicated yet."

// This is for the bell of `with_measured_bell`.
pub const eight_off_the_crown =
  "Bronze curls away from bell 1.\n  The crown is 14.9 mm thick, with 29 shavings left."

pub const trim_usage =
  "No: write `trim [BELL] BAND MM ...` to bring each band named to MM millimeters."

pub const ring_finished =
  "No: the ring is finished. Offer that bell after its dedication, on the hour."

pub fn no_such_bell(id: Int) -> Text { "No: there's no bell {id}." }

pub fn not_on_lathe(id: Int) -> Text { "No: bell {id} isn't on your lathe. Nothing was cut." }

pub fn bench_shut(owner: Str) -> Text { "No: {owner}'s bench is shut to handovers." }

pub fn handed_over(id: Int, to: Str) -> Text { "Bell {id} is on {to}'s bench now." }

pub fn wheeled(id: Int) -> Text { "You wheel bell {id} to your bench." }

pub fn hoisted(id: Int) -> Text {
  "Every tone is within tolerance. Bell {id} is hoisted into the tower, and will ring every hour."
}
