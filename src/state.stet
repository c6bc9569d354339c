// Everything that's saved, and the rules that each change to it has to follow.
import server/saved_state
import server/store
import ./player { Name, Player }

pub type State { pub players: store.Table<Name, Player> = store.Table() }
pub State is store.Tables

pub const database = saved_state.Database<State>.new()

pub State is saved_state.Stored {
  fn rules(before: State, after: State, edit tx: saved_state.Tx) {
    names_are_kept = after.players.all_old_rows(before.players, _ => false)
    tx.guard_rule("nobody takes over a player's name", names_are_kept)
  }
}
