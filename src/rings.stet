// The rings of eight that have been dedicated.
import time
import ./bell { Bell, BellId }
import ./pages
import ./player { Name }
import ./scale { Note }
import ./state { State }

// A ring's bells aren't listed here, since each has the ring's number in its place.
pub data Dedication { hour: Moment }

// Empties the seats of a finished ring, and returns the line that announces it.
pub fn dedicate(edit state: State, hour: Moment) -> Text {
  // Every seated bell joins the ring as it is, and no other bell changes.
  claim every id: BellId {
    match (old state).bells.row(id) {
      some(was) if was.place is :seat => state.bells.row(id) is some(bell)
        and bell.casting == was.casting
        and bell.tuners == was.tuners
        and bell.place == :dedicated((old state).current_ring())
      else => identical(state.bells.row(id), (old state).bells.row(id))
    }
  }

  number = state.current_ring()
  for note in Note.all {
    (id, _) = state.seated(note) else panic("a finished ring has every seat filled")
    _ = state.bells.update(id, bell => bell.dedicate(number))
  }

  state.rings.insert(number, Dedication { hour })
  thanked = tuners_of(bells_of(state, number)).join(", ")
  "Ring {number} is dedicated, with thanks to {thanked}. The tower is empty again."
}

// From do to high-do.
fn bells_of(state: State, number: Int) -> List<(BellId, Bell)> {
  bells = state.bells.all_with_key(it => it.in_ring, number).to_list()
  bells.sorted_by(((_, bell)) => Int(bell.casting.note))
}

fn tuners_of(bells: [(BellId, Bell)]) -> List<Name> {
  var names = bells.flat_map(((_, bell)) => bell.tuners).sorted()
  names.dedup()
  names
}

pub fn page(state: State, before: Int?) -> Text {
  if state.rings.size() == 0 { return "No ring has been dedicated yet." }

  rows = state.rings.all().before(before).reversed().limit(pages.rows_to_fetch).to_list()
  lines = rows.map(((number, dedication)) => (number, summary(state, number, dedication.hour)))
  pages.render("Dedicated rings:", lines, "rings")
}

fn summary(state: State, number: Int, hour: Moment) -> Text {
  bells = bells_of(state, number)
  "Ring {number}, on {time.date(hour)} at {time.time_of_day(hour).hour.zero_pad(2)}:00 UTC: "
    + "bells {bells.map(((id, _)) => "{id}").join(", ")}, tuned by {tuners_of(bells).join(", ")}."
}
