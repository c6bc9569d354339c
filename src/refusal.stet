// Why the yard turned a command down. A refused command changes nothing.
import ./casting { Band }
import ./scale { Tone }

pub type Refusal =
  | no_such_bell(Int)
  | no_such_player(Text)
  | hands_full(keeper: Text)
  | bench_shut(owner: Text)
  | not_yours
  | already_yours
  | not_hung(Int)
  | not_left
  | nothing_mounted
  | lathes_busy
  | too_thin(Band)
  | out_of_tolerance(List<Tone>)

pub fn Refusal.explain(self) -> Text {
  match self {
    :no_such_bell(id) => "there's no bell {id}."
    :no_such_player(name) => "nobody here is called {name}."
    :hands_full(keeper) => "{keeper} already keeps as many unfinished bells as anyone may."
    :bench_shut(owner) => "{owner}'s bench is shut to handovers."
    :not_yours => "that bell isn't in your keeping."
    :already_yours => "that bell is in your keeping already."
    :not_hung(id) => "bell {id} isn't in the tower."
    :not_left => "that bell hasn't been left in the yard."
    :nothing_mounted => "you have no bell on a lathe. Mount one first."
    :lathes_busy => "every lathe is in use. One comes free when it has stood idle for a while."
    :too_thin(band) => "that would leave the {band.name} too thin. Nothing was cut."
    :out_of_tolerance(tones) =>
      "the tower finds these out of tolerance: {tones.map(tone => tone.name).join(", ")}."
  }
}

expect Refusal.out_of_tolerance([:hum, :tierce, :nominal]).explain()
  == "the tower finds these out of tolerance: hum, tierce, nominal."
