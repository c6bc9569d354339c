// One bell's life in the yard. Other modules can't write its fields, and each method makes its own
// checks.
import server/store
import ./casting { Casting }
import ./player { Name }

pub type BellId = Int

pub type Place = | bench(keeper: Name)

pub type Bell { pub readonly casting: Casting, pub readonly place: Place }
pub Bell is store.Row

pub fn Bell.new(casting: Casting, keeper: Name) -> Bell { Bell { casting, place: :bench(keeper) } }

pub fn Bell.keeper(self) -> Name? {
  match @place {
    :bench(keeper) => keeper
  }
}
