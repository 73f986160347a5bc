// The order that's open, and the machine in its room. Views read all of that from here.
import ./docket { Docket }
import ./draft { Draft }
import ./flaws { puzzle_of }
import ./levels
import ./machine { Machine }
import ./playback
import ./room { every_part }
import ./saves

pub var id: Text = saves.or_first_level(saves.last_opened_id)

// Order 1 stands in for an order that has just been deleted, until the workshop has left it.
live shown_id = saves.or_first_level(@id)

// This is the order as it's saved, which follows other tabs at once.
live sheet = saves.sheet_of(@shown_id)

// These are this tab's own copies, by which it can tell when another tab has changed the order.
// The sheet is private so that there's only one draft and one machine to read.
pub var draft = @sheet.draft
pub var machine = @sheet.saved_machine

pub live wording = @sheet.wording
pub live par = @sheet.par
pub live best = @sheet.best
pub live first_machine = @sheet.first_machine
pub live puzzle = puzzle_of(@draft)
pub live parts = every_part.filter(part => part == :belt or @draft.stock.has(part))

// One of the twelve has an index, and one of the player's own has a docket.
pub live level_index = levels.index_of(@shown_id)
pub live docket: Docket? = saves.dockets.get(@id)
pub live can_edit = @docket?.is_received == false

pub fn has_stale_pieces() -> Bool { @sheet.saved_machine.pieces != @machine.pieces }
pub fn is_stale() -> Bool { @sheet.draft != @draft or @sheet.saved_machine != @machine }

// To go to another order, call `workshop.open`, which also sees to Undo and the tools.
pub fn switch_to(id: Str) {
  @id = id
  saves.save_last_opened(id)
  load()
}

pub fn load() {
  playback.stop()
  @draft = @sheet.draft
  @machine = @sheet.saved_machine
}

pub fn save_machine(machine: Machine) {
  playback.stop()
  @machine = machine
  saves.save_machine(@id, machine)
}

// The machine loses the pieces that are no longer allowed.
pub fn save_draft(draft: Draft) {
  playback.stop()
  @draft = draft
  @machine = draft.machine_of(@machine.pieces)
  saves.change_docket(@id, it => it.revise(draft))
}

pub fn save_score_if_solved() { saves.save_score_if_solved(@id, @machine) }
