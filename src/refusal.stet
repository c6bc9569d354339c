// Why the yard turned a command down. A refused command changes nothing.

pub type Refusal = no_such_bell(Int) | hands_full(keeper: Text)

pub fn Refusal.explain(self) -> Text {
  match self {
    :no_such_bell(id) => "there's no bell {id}."
    :hands_full(keeper) => "{keeper} already keeps as many unfinished bells as anyone may."
  }
}
