// Why the yard turned a command down. A refused command changes nothing.
import ./casting { Band }
import ./scale { Tenths, Tone, pulses }

pub type Refusal =
  | needs_rest
  | no_such_bell(Int)
  | no_such_player(Text)
  | hands_full(keeper: Text)
  | bench_shut(owner: Text)
  | not_yours
  | already_yours
  | not_accepted(Int)
  | not_left
  | adopted_ten
  | nothing_mounted
  | not_on_lathe(Int)
  | lathes_busy
  | too_thin(Band)
  | already_thinner(Band)
  | out_of_tolerance(List<Tone>)
  | ring_finished
  | not_truer(id: Int, error: Tenths, sitting_id: Int, sitting_error: Tenths)

pub fn Refusal.explain(self) -> Text {
  match self {
    :needs_rest => "you've done a great deal this hour. Rest a while."
    :no_such_bell(id) => "there's no bell {id}."
    :no_such_player(name) => "nobody here is called {name}."
    :hands_full(keeper) => "{keeper} already keeps as many unfinished bells as anyone may."
    :bench_shut(owner) => "{owner}'s bench is shut to handovers."
    :not_yours => "that bell isn't in your keeping."
    :already_yours => "that bell is in your keeping already."
    :not_accepted(id) => "bell {id} isn't in the tower."
    :not_left => "that bell hasn't been left in the yard."
    :adopted_ten => "you've adopted ten bells in the last hour. Try later."
    :nothing_mounted => "you have no bell on a lathe. Mount one first."
    :not_on_lathe(id) => "bell {id} isn't on your lathe. Nothing was cut."
    :lathes_busy => "every lathe is in use. One comes free when it has stood idle for a while."
    :too_thin(band) => "that would leave the {band.name} too thin. Nothing was cut."
    :already_thinner(band) => "the {band.name} is thinner than that already. Nothing was cut."
    :out_of_tolerance(tones) =>
      "the tower finds these out of tolerance: {tones.map(tone => tone.name).join(", ")}."
    :ring_finished => "the ring is finished. Offer that bell after its dedication, on the hour."
    :not_truer(id, error, sitting_id, sitting_error) =>
      "bell {id} is {pulses(error)} from true, and has to be truer than bell {sitting_id}, "
        + "which is {sitting_error}."
  }
}

expect Refusal.out_of_tolerance([:hum, :tierce, :nominal]).explain()
  == "the tower finds these out of tolerance: hum, tierce, nominal."

expect Refusal.not_truer(3, 1, 2, 0).explain()
  == "bell 3 is 1 pulse from true, and has to be truer than bell 2, which is 0."
