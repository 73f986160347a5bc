// All that's kept between visits. Progress in the twelve goes in the logbook, and the player's own
// orders in the cabinet. Other files name an order by its id, and needn't know which kind it is.
import storage
import widgets/toasts
import ./docket { Docket, Parcel }
import ./filing { filing }
import ./level { Level }
import ./levels
import ./logbook { Logbook }
import ./machine { Machine }
import ./sheet { Sheet }
import ./workshop

live book = storage.slot(
  "logbook",
  Logbook {},
  from_text: logbook.from_text,
  on.outside_change: workshop.follow_other_tab(),
)

live filed = filing(on.outside_change: workshop.follow_other_tab())

// This isn't in the logbook, or opening an order could undo another tab's work on one of the
// twelve.
live last_opened = storage.slot<Text>("open", "")

pub live last_opened_id: Text = @last_opened.found else @book.value.open_level
pub live dockets = @filed.cabinet.dockets
pub live fewest_pieces = @book.value.fewest_pieces

pub fn has_order(id: Str) -> Bool { @dockets.has(id) or levels.index_of(id) is not none }

// An id may name an order that has been deleted, or that couldn't be read.
pub fn or_first_level(id: Str) -> Text {
  if has_order(id) { id } else { levels.all[0].id }
}

pub fn sheet_of(id: Str) -> Sheet {
  match levels.index_of(id) {
    some(index) => Sheet.of_level(levels.all[index], @book.value)
    none => Sheet.of_docket(@dockets[id])
  }
}

pub fn save_last_opened(id: Str) { @last_opened.set(id) }

pub fn save_machine(id: Str, machine: Machine) {
  save_progress(id, (it, level) => it.keep(level, machine), it => it.keep(machine.pieces))
}

pub fn save_score_if_solved(id: Str, machine: Machine) {
  save_progress(id, (it, level) => it.credit(level, machine), it => it.credit(machine.pieces))
}

// Makes whichever of the two changes suits the order.
fn save_progress(
  id: Str,
  in_logbook: pure fn(edit Logbook, Level),
  in_docket: pure fn(edit Docket),
) {
  match levels.index_of(id) {
    some(index) => @book.change(it => in_logbook(edit it, levels.all[index]))
    none => change_docket(id, in_docket)
  }
}

pub fn add_docket(id: Str, docket: Docket) { @filed.add(id, docket) }
pub fn change_docket(id: Str, make_change: pure fn(edit Docket)) { @filed.change(id, make_change) }
pub fn delete_docket(id: Str) { @filed.delete(id) }

// Gives the id of the order that a link leads to.
pub fn receive(parcel: Parcel) -> Text { @filed.receive(parcel) }

task warn_of_lost_work {
  run while @book.is_unreadable

  toasts.show(
    "Your saved machines and scores couldn’t be read, so the game has started afresh.",
    kind: :warning,
  )
}

task warn_of_lost_orders {
  run while @filed.cabinet.unreadable > 0

  toasts.show(
    "{@filed.cabinet.unreadable} of your orders couldn’t be read, and had to be left out.",
    kind: :warning,
    duration: 0s,
  )
}
