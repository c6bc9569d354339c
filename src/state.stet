// Everything that's saved, and the rules that each change to it has to follow.
import server/saved_state
import server/store
import ./bell { Bell, BellId }
import ./player { Name, Player }
import ./refusal { Refusal }

pub data BellIndexes { keeper: store.Index<Name> }

pub BellIndexes is store.Indexes<BellId, Bell> {
  fn add_keys(edit self, _id: BellId, bell: Bell) {
    match bell.place {
      :bench(keeper) => @keeper.add(keeper)
    }
  }
}

pub type State {
  pub players: store.Table<Name, Player> = store.Table(),
  pub bells: store.Table<BellId, Bell, store.InMemory, BellIndexes> = store.Table(),
}

pub State is store.Tables

pub const database = saved_state.Database<State>.new()

pub State is saved_state.Stored {
  fn rules(before: State, after: State, edit tx: saved_state.Tx) {
    names_are_kept = after.players.all_old_rows(before.players, _ => false)
    tx.guard_rule("nobody takes over a player's name", names_are_kept)
  }
}

pub fn State.bell(self, id: BellId) -> Bell { @bells.get(id) else fail Refusal.no_such_bell(id) }

pub fn State.bells_kept_by(self, player: Name) -> List<(BellId, Bell)> {
  @bells.all_with_key(it => it.keeper, player).to_list()
}
