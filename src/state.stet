// Everything that's saved.
part state_rules

import server/saved_state
import server/store
import ./bell { Bell, BellId }
import ./invitations { CodeHash }
import ./news { News }
import ./notebook { Notebook, Topic }
import ./player { Bench, Name, Player }
import ./refusal { Refusal }
import ./rings { Dedication }
import ./scale { Note }

pub data PlayerIndexes { code: store.Index<CodeHash> }

pub PlayerIndexes is store.Indexes<Name, Player> {
  fn add_keys(edit self, _name: Name, player: Player) {
    if player.code is some(code) { @code.add_unique(code) }
  }
}

pub data BellIndexes {
  keeper: store.Index<Name>,
  lathe: store.Index<Int>,
  in_yard: store.Index<BellId>,
  in_gallery: store.Index<BellId>,
  seat: store.Index<Text>,
  in_ring: store.Index<Int>,
}

pub BellIndexes is store.Indexes<BellId, Bell> {
  fn add_keys(edit self, id: BellId, bell: Bell) {
    match bell.place {
      :bench(keeper) => @keeper.add(keeper)
      :lathe(keeper, mount) => {
        @keeper.add(keeper)
        @lathe.add_unique(mount.lathe)
      }
      :yard => @in_yard.add(id)
      :gallery => @in_gallery.add(id)
      :seat => @seat.add_unique(bell.casting.note.name)
      :dedicated(ring) => @in_ring.add(ring)
      :scrap_heap => {}
    }
  }
}

pub type State {
  pub players: store.Table<Name, Player, store.InMemory, PlayerIndexes> = store.Table(),
  pub bells: store.Table<BellId, Bell, store.InMemory, BellIndexes> = store.Table(),
  pub rings: store.Table<Int, Dedication> = store.Table(),
  pub notebook: Notebook = Notebook(),
  pub news: News = News(),
  pub last_hour_played: Moment? = none,
}

pub State is store.Tables

pub const database = saved_state.Database<State>.new()

pub fn State.is_code_used(self, code: CodeHash) -> Bool {
  @players.count_by(it => it.code, code) > 0
}

// Whether any player has joined with a code.
pub fn State.is_by_invitation(self) -> Bool {
  claim result == any name: Name { @players.row(name)?.code is not none }

  @players.all_by(it => it.code).first() is not none
}

pub fn State.bell(self, id: BellId) -> Bell { @bells.get(id) else fail Refusal.no_such_bell(id) }

pub fn State.accepted_bell(self, id: BellId) -> Bell {
  bell = @bell(id)
  if not bell.place.is_accepted() { fail Refusal.not_accepted(id) }
  bell
}

pub spec fn State.has_seat(self, id: BellId, note: Note) -> Bool {
  @bells.row(id) is some(bell) and bell.place is :seat and bell.casting.note == note
}

pub fn State.seated(self, note: Note) -> (BellId, Bell)? {
  claim every id: BellId {
    @has_seat(id, note) == (result is some((found, _)) and found == id)
  }

  claim if result is some((id, bell)) { @bells.row(id) is some(row) and identical(row, bell) }
  claim @bells.rows_with(it => it.seat, note.name).size() == if result is none { 0 } else { 1 }

  @bells.find(it => it.seat, note.name)
}

// From do to high-do.
pub fn State.seated_bells(self) -> List<(BellId, Bell)> {
  Note.all.filter_map(note => @seated(note))
}

fn State.are_seats_empty(self) -> Bool { Note.all.all(note => @seated(note) is none) }

// The number of the ring that's in the tower.
pub fn State.current_ring(self) -> Int { @rings.size() + 1 }

// Whether it's as a build without seats left it. In any other yard, a bell reaches the gallery only
// when another is seated, and the seats empty only when a ring is dedicated.
pub fn State.predates_seats(self) -> Bool {
  @rings.size() == 0
    and @are_seats_empty()
    and @bells.all_by(it => it.in_gallery).first() is not none
}

pub fn State.bells_kept_by(self, player: Name) -> List<(BellId, Bell)> {
  @bells.all_with_key(it => it.keeper, player).to_list()
}

pub fn State.is_bench_shut(self, player: Name) -> Bool { @players.get(player)?.bench == Bench.shut }

pub fn State.edit_bell(edit self, id: BellId, change: fn(edit Bell) fails Refusal) {
  if not @bells.update(id, bell => change(edit bell)) { fail Refusal.no_such_bell(id) }
}

// A player has one lathe at most.
pub fn State.mounted_by(self, player: Name) -> (BellId, Bell)? {
  @bells_kept_by(player).first_where(((_, bell)) => bell.place is :lathe(_, _))
}

pub fn State.check_topic(self, topic: Topic) {
  if topic is :bell(id) and not @bells.has(id) { fail Refusal.no_such_bell(id) }
}
