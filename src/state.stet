// Everything that's saved, and the rules that each change to it has to follow.
import server/saved_state
import server/store
import ./bell { Bell, BellId }
import ./casting { Band }
import ./invitations { CodeHash }
import ./news { News }
import ./notebook { Notebook, Topic }
import ./player { Bench, Name, Player }
import ./refusal { Refusal }
import ./rings { Dedication }
import ./scale { Note }
import ./tower

pub data PlayerIndexes { code: store.Index<CodeHash> }

pub PlayerIndexes is store.Indexes<Name, Player> {
  fn add_keys(edit self, _name: Name, player: Player) {
    if player.code is some(code) { @code.add_unique(code) }
  }
}

pub data BellIndexes {
  keeper: store.Index<Name>,
  lathe: store.Index<Int>,
  in_yard: store.Index<BellId>,
  in_gallery: store.Index<BellId>,
  seat: store.Index<Text>,
  in_ring: store.Index<Int>,
}

pub BellIndexes is store.Indexes<BellId, Bell> {
  fn add_keys(edit self, id: BellId, bell: Bell) {
    match bell.place {
      :bench(keeper) => @keeper.add(keeper)
      :lathe(keeper, mount) => {
        @keeper.add(keeper)
        @lathe.add_unique(mount.lathe)
      }
      :yard => @in_yard.add(id)
      :gallery => @in_gallery.add(id)
      :seat => @seat.add_unique(bell.casting.note.name)
      :dedicated(ring) => @in_ring.add(ring)
      :scrap_heap => {}
    }
  }
}

pub type State {
  pub players: store.Table<Name, Player, store.InMemory, PlayerIndexes> = store.Table(),
  pub bells: store.Table<BellId, Bell, store.InMemory, BellIndexes> = store.Table(),
  pub rings: store.Table<Int, Dedication> = store.Table(),
  pub notebook: Notebook = Notebook(),
  pub news: News = News(),
  pub last_hour_played: Moment? = none,
}

pub State is store.Tables

pub const database = saved_state.Database<State>.new()

pub State is saved_state.Stored {
  fn rules(before: State, after: State, edit tx: saved_state.Tx) {
    names_are_kept = after.players.all_changes(before.players, (_, earlier, later) => {
      was = earlier else return true
      later is some(player) and player.has_account_of(was)
    })

    kept_names_are_kept = tx.keeps_rule("nobody takes over a player's name", names_are_kept)
    proved require kept_names_are_kept

    // By the rule above, a player who has joined keeps their code for good.
    codes_work_once = after.players.all_changes(before.players, (_, earlier, later) => {
      code = later?.code else return true
      earlier is not none or after.players.count_by(it => it.code, code) == 1
    })

    kept_codes_work_once = tx.keeps_rule("no code makes two players", codes_work_once)
    proved require kept_codes_work_once

    metal_stays_off = after.bells.all_changes(before.bells, (_, earlier, later) => {
      was = earlier else return true
      later is some(bell) and bell.casting.is_cut_from(was.casting)
    })

    kept_metal_stays_off = tx.keeps_rule("removed metal never returns", metal_stays_off)
    proved require kept_metal_stays_off

    accepted_for_good = after.bells.all_changes(before.bells, (_, earlier, later) => {
      was = earlier else return true
      not was.place.is_accepted()
        or (later is some(bell) and bell.place.is_accepted() and is_only_moved(was, bell))
    })

    kept_accepted_for_good =
      tx.keeps_rule("an accepted bell is never lost, cut or kept", accepted_for_good)
    proved require kept_accepted_for_good

    seats_hold_one = after.bells.all_changes(before.bells, (_, _, later) => {
      bell = later else return true
      bell.place is not :seat or after.bells.count_by(it => it.seat, bell.casting.note.name) == 1
    })

    kept_seats_hold_one = tx.keeps_rule("a seat holds one bell at most", seats_hold_one)
    proved require kept_seats_hold_one

    tower_decides = after.bells.all_changes(before.bells, (_, earlier, later) => {
      bell = later else return earlier is none
      was = earlier else return not bell.place.is_accepted()
      tower_allows(before, after, was, bell)
    })

    kept_tower_decides = tx.keeps_rule("only the tower moves its bells", tower_decides)
    proved require kept_tower_decides

    rings_are_fixed = after.rings.all_old_rows(before.rings, _ => false)
    kept_rings_are_fixed = tx.keeps_rule("a dedicated ring never changes", rings_are_fixed)
    proved require kept_rings_are_fixed

    is_ring_due =
      after.last_hour_played != before.last_hour_played and tower.is_ring_finished(before)
    dedicated_when_due = if is_ring_due {
      after.rings.size() == before.rings.size() + 1
        and after.rings.get(before.current_ring())?.hour == after.last_hour_played
        and after.are_seats_empty()
    } else {
      after.rings.size() == before.rings.size()
    }

    kept_dedicated_when_due =
      tx.keeps_rule("the next hour dedicates a finished ring, and no other", dedicated_when_due)
    proved require kept_dedicated_when_due

    keepers_decide = after.bells.all_changes(before.bells, (_, earlier, later) => {
      was = earlier else return true
      later is some(bell) and may_change(tx.user_id, tx.now, was, bell)
    })

    kept_keepers_decide = tx.keeps_rule("only its keeper can cut or move a bell", keepers_decide)
    proved require kept_keepers_decide

    // Any uncut casting can be made true, as `uncut_can_be_made_true` proves.
    starts_uncut = after.bells.all_changes(before.bells, (_, earlier, later) => {
      bell = later else return true
      earlier is not none or Band.all.all(band => bell.casting.shaved(band) == 0)
    })

    kept_starts_uncut = tx.keeps_rule("a new bell is uncut", starts_uncut)
    proved require kept_starts_uncut

    owners_decide = after.players.all_changes(before.players, (name, earlier, later) => {
      name == tx.user_id or later?.bench == (earlier?.bench else :open)
    })

    kept_owners_decide = tx.keeps_rule("only its owner can shut or open a bench", owners_decide)
    proved require kept_owners_decide

    shut_means_shut = after.bells.all_changes(before.bells, (_, earlier, later) => {
      keeper = later?.keeper() else return true
      is_handed_over = keeper != tx.user_id and earlier?.keeper() != keeper
      not is_handed_over or before.players.get(keeper)?.bench != Bench.shut
    })

    kept_shut_means_shut = tx.keeps_rule("no bell is handed to a shut bench", shut_means_shut)
    proved require kept_shut_means_shut
  }
}

// Whether this player may turn the bell `was` into `bell`. It calls none of Bell's own checks, so
// that a slip in one of those isn't repeated here.
fn may_change(player: Str, now: Moment, was: Bell, bell: Bell) -> Bool {
  match was.place {
    :bench(keeper) => keeper == player
    :lathe(keeper, mount) => keeper == player
      or (now - mount.last_used >= 30m
        and is_only_moved(was, bell)
        and bell.place == :bench(keeper))
    :yard => is_only_moved(was, bell) and bell.place is :bench(adopter) and adopter == player
    :scrap_heap => false
    :gallery | :seat | :dedicated(_) => true  // `tower_allows` says where these may go.
  }
}

fn is_only_moved(was: Bell, bell: Bell) -> Bool {
  bell.casting == was.casting and bell.tuners == was.tuners
}

// Whether the bell `was` may go where `bell` is, as far as the tower is concerned.
fn tower_allows(before: State, after: State, was: Bell, bell: Bell) -> Bool {
  match (was.place, bell.place) {
    (:seat, :gallery) => after.seated(was.casting.note) is some((_, heir))
      and heir.casting.error() < was.casting.error()
      and not tower.is_ring_finished(before)
    (:seat, :dedicated(ring)) =>
      ring == before.current_ring() and after.rings.has(ring) and not before.rings.has(ring)
    (:gallery, :seat) => before.predates_seats()
    (_, :seat) => was.keeper() is not none
    else => not was.place.is_accepted() and not bell.place.is_accepted()
  }
}

pub fn State.is_code_used(self, code: CodeHash) -> Bool {
  @players.count_by(it => it.code, code) > 0
}

// Whether any player has joined with a code.
pub fn State.is_by_invitation(self) -> Bool {
  claim result == any name: Name { @players.row(name)?.code is not none }

  @players.all_by(it => it.code).first() is not none
}

pub fn State.bell(self, id: BellId) -> Bell { @bells.get(id) else fail Refusal.no_such_bell(id) }

pub fn State.accepted_bell(self, id: BellId) -> Bell {
  bell = @bell(id)
  if not bell.place.is_accepted() { fail Refusal.not_accepted(id) }
  bell
}

pub spec fn State.has_seat(self, id: BellId, note: Note) -> Bool {
  @bells.row(id) is some(bell) and bell.place is :seat and bell.casting.note == note
}

pub fn State.seated(self, note: Note) -> (BellId, Bell)? {
  claim every id: BellId {
    @has_seat(id, note) == (result is some((found, _)) and found == id)
  }

  claim if result is some((id, bell)) { @bells.row(id) is some(row) and identical(row, bell) }
  claim @bells.rows_with(it => it.seat, note.name).size() == if result is none { 0 } else { 1 }

  @bells.find(it => it.seat, note.name)
}

// From do to high-do.
pub fn State.seated_bells(self) -> List<(BellId, Bell)> {
  Note.all.filter_map(note => @seated(note))
}

fn State.are_seats_empty(self) -> Bool { Note.all.all(note => @seated(note) is none) }

// The number of the ring that's in the tower.
pub fn State.current_ring(self) -> Int { @rings.size() + 1 }

// Whether it's as a build without seats left it. In any other yard, a bell reaches the gallery only
// when another is seated, and the seats empty only when a ring is dedicated.
pub fn State.predates_seats(self) -> Bool {
  @rings.size() == 0
    and @are_seats_empty()
    and @bells.all_by(it => it.in_gallery).first() is not none
}

pub fn State.bells_kept_by(self, player: Name) -> List<(BellId, Bell)> {
  @bells.all_with_key(it => it.keeper, player).to_list()
}

pub fn State.is_bench_shut(self, player: Name) -> Bool { @players.get(player)?.bench == Bench.shut }

pub fn State.edit_bell(edit self, id: BellId, change: fn(edit Bell) fails Refusal) {
  if not @bells.update(id, bell => change(edit bell)) { fail Refusal.no_such_bell(id) }
}

// A player has one lathe at most.
pub fn State.mounted_by(self, player: Name) -> (BellId, Bell)? {
  @bells_kept_by(player).first_where(((_, bell)) => bell.place is :lathe(_, _))
}

pub fn State.check_topic(self, topic: Topic) {
  if topic is :bell(id) and not @bells.has(id) { fail Refusal.no_such_bell(id) }
}
