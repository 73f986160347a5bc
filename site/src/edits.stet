// Undo and Redo for the open order's machine, and a shelf for those of the other orders.
import extra/undo
import ./machine { Machine, Pieces }
import ./open_order
import ./saves

// An order as the player left it. Its steps can be undone only from those very pieces, or else they
// would erase another tab's work.
data Shelved { pieces: Pieces, steps: undo.History<Pieces> }

var steps = undo.History<Pieces>.new()
var shelf = Map<Text, Shelved>()

pub live can_undo = @steps.can_undo()
pub live can_redo = @steps.can_redo()

// Adds a step for a change that has been made.
pub fn record(before: Pieces) { @steps.record(before) }

pub fn record_and_save(changed: Machine) {
  if changed == open_order.machine { return }
  record(open_order.machine.pieces)
  open_order.save_machine(changed)
}

pub fn reset_room() { record_and_save(open_order.first_machine) }

pub fn undo_step() { retrace(is_forward: false) }
pub fn redo_step() { retrace(is_forward: true) }

// The order may have changed since a step was taken, so each is rebuilt for it as it now stands.
fn retrace(is_forward: Bool) {
  var pieces = copy open_order.machine.pieces
  while if is_forward { @steps.redo(edit pieces) } else { @steps.undo(edit pieces) } {
    rebuilt = open_order.draft.machine_of(pieces)
    if rebuilt != open_order.machine { return open_order.save_machine(rebuilt) }
  }
}

pub fn forget_steps() { @steps.clear() }

pub fn put_on_shelf() {
  @shelf[open_order.id] = Shelved { pieces: open_order.machine.pieces, steps: @steps }
  forget_steps()
}

pub fn take_from_shelf() {
  left = @shelf.swap_remove(open_order.id) else return
  if left.pieces == open_order.machine.pieces { @steps = left.steps }
}

// An order that's received again has the same id, and mustn't get its old Undo back.
pub fn forget_deleted_orders() { @shelf.retain((id, _) => saves.has_order(id)) }
