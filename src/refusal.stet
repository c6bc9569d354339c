// Why the yard turned a command down. A refused command changes nothing.
import ./casting { Band }

pub type Refusal =
  | no_such_bell(Int)
  | hands_full(keeper: Text)
  | not_yours
  | nothing_mounted
  | lathes_busy
  | too_thin(Band)

pub fn Refusal.explain(self) -> Text {
  match self {
    :no_such_bell(id) => "there's no bell {id}."
    :hands_full(keeper) => "{keeper} already keeps as many unfinished bells as anyone may."
    :not_yours => "that bell isn't in your keeping."
    :nothing_mounted => "you have no bell on a lathe. Mount one first."
    :lathes_busy => "every lathe is in use. One comes free when it has stood idle for a while."
    :too_thin(band) => "that would leave the {band.name} too thin. Nothing was cut."
  }
}
