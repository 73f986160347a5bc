// The order that's open, and the machine that the player is building for it.
import page
import extra/undo
import widgets/toasts
import ./docket { Docket, Parcel }
import ./draft { Draft }
import ./flaws { puzzle_of }
import ./grid { Square }
import ./levels
import ./machine { Machine, Pieces, PieceRefusal }
import ./playback
import ./room { every_part }
import ./saves
import ./stroke { Stroke, Tool }
import ./touches { is_touched_up }
import ./wording { Wording }

// An order as the player left it. Its edits can be undone only from those very pieces, or else they
// would erase another tab's work.
data Shelved { pieces: Pieces, edits: undo.History<Pieces> }

pub var open_id: Text = saves.or_first_level(saves.last_opened_id)
pub live docket: Docket? = saves.dockets.get(@open_id)

// Order 1 stands in for an order that has just been deleted, until the workshop has left it.
live shown_id = saves.or_first_level(@open_id)

// This is none while one of the player's own orders is open.
pub live level_index = levels.index_of(@shown_id)
pub live sheet = saves.sheet_of(@shown_id)

// These are this tab's own copies, by which it can tell when another tab has changed the order.
pub var draft = @sheet.draft
pub var machine = @sheet.saved_machine
pub var is_editing = false
pub var tool = Tool.lay(:belt)
var edits = undo.History<Pieces>.new()
var shelf = Map<Text, Shelved>()

// Each pointer that's down has a stroke, which isn't part of the machine until it's lifted.
var drags = Map<Int, Stroke>()

pub live can_edit = @docket?.is_received == false
pub live puzzle = puzzle_of(@draft)
pub live parts = every_part.filter(part => part == :belt or @draft.stock.has(part))
pub live eraser: Tool = if @is_editing { :furnish(:floor) } else { :eraser }
pub live can_undo = @edits.can_undo()
pub live can_redo = @edits.can_redo()

// The machine as it would be if every pointer were lifted now.
pub live preview = if @is_editing {
  furnished(@drags.values()).machine_of(@machine.pieces)
} else {
  after(@drags.values()).0
}

pub fn open(take id: Text) {
  if id == @open_id { return }
  @shelf[@open_id] = Shelved { pieces: @machine.pieces, edits: @edits }
  @open_id = id
  @is_editing = false
  @tool = :lay(:belt)
  saves.save_last_opened(id)
  load_machine()
  @edits.clear()
  if @shelf.swap_remove(id) is some(left) and left.pieces == @machine.pieces { @edits = left.edits }
}

pub fn write_order() {
  id = page.uuid()
  saves.add_docket(id, Docket.written(@sheet.wording, @draft))
  open(id)
  set_editing(true)
}

pub fn receive(parcel: Parcel) { open(saves.receive(parcel)) }

pub fn set_editing(is_on: Bool) {
  if is_on == @is_editing { return }
  @is_editing = is_on
  @tool = if is_on { :furnish(:crate) } else { :lay(:belt) }
  @drags.clear()
}

pub fn reword(wording: Wording) { saves.change_docket(@open_id, it => it.reword(wording)) }

pub fn revise(make_change: fn(edit Draft)) {
  var changed = @draft
  make_change(edit changed)
  if changed == @draft { return }
  playback.stop()
  should_keep_par = @sheet.par is not none and is_touched_up(@draft, changed)
  refitted = changed.machine_of(@machine.pieces)

  // If the change was a slip and is put right, Undo can bring back the pieces that it took.
  if refitted.pieces != @machine.pieces { @edits.record(@machine.pieces) }
  @draft = changed
  @machine = refitted
  saves.change_docket(@open_id, it => it.revise(changed))

  // The author can't see that machine, and wouldn't otherwise know what had gone wrong.
  if should_keep_par and @sheet.par is none {
    toasts.show("The par is withdrawn, since the machine that made it no longer solves the order.")
  }
}

pub fn delete_order(id: Str) {
  saves.delete_docket(id)
  leave_deleted_orders()
}

// An order that's received again has the same id, and mustn't get its old Undo back.
fn leave_deleted_orders() {
  open(saves.or_first_level(@open_id))
  @shelf.retain((id, _) => saves.has_order(id))
}

pub fn follow_other_tab() {
  leave_deleted_orders()
  if @sheet.saved_machine.pieces != @machine.pieces { @edits.clear() }
  if @sheet.draft != @draft or @sheet.saved_machine != @machine { load_machine() }
}

fn load_machine() {
  playback.stop()
  @draft = @sheet.draft
  @machine = @sheet.saved_machine
  @drags.clear()
}

pub fn pick(chosen: Tool) { @tool = chosen }

pub fn begin_drag(pointer: Int, stroke: Stroke) { @drags[pointer] = stroke }
pub fn cancel_drag(pointer: Int) { _ = @drags.swap_remove(pointer) }
pub fn cancel_all_drags() { @drags.clear() }

pub fn drag_to(pointer: Int, square: Square) {
  if edit @drags.get(pointer) is some(stroke) { stroke.extend_to(square) }
}

pub fn end_drag(pointer: Int) {
  if @drags.swap_remove(pointer) is some(stroke) { apply(stroke) }
}

pub fn apply(stroke: Stroke) {
  if @is_editing { return revise(it => stroke.furnish(edit it)) }
  (changed, refusal) = after([stroke])
  if refusal is some(reason) { toasts.show(excuse(reason), duration: 3s) }
  commit(changed)
}

pub fn save_score_if_solved() { saves.save_score_if_solved(@open_id, @machine) }

pub fn reset() { commit(@sheet.first_machine) }

pub fn undo_edit() { retrace(is_forward: false) }
pub fn redo_edit() { retrace(is_forward: true) }

// The order may have changed since a step was taken, so each is rebuilt for it as it now stands.
fn retrace(is_forward: Bool) {
  var pieces = copy @machine.pieces
  while if is_forward { @edits.redo(edit pieces) } else { @edits.undo(edit pieces) } {
    rebuilt = @draft.machine_of(pieces)
    if rebuilt == @machine { continue }
    return save_machine(rebuilt)
  }
}

fn after(strokes: [Stroke]) -> (Machine, PieceRefusal?) {
  var changed = @machine
  var refusal: PieceRefusal? = none
  for stroke in strokes { refusal = stroke.apply(edit changed) }
  (changed, refusal)
}

fn furnished(strokes: [Stroke]) -> Draft {
  var changed = @draft
  for stroke in strokes { stroke.furnish(edit changed) }
  changed
}

fn commit(changed: Machine) {
  if changed == @machine { return }
  @edits.record(@machine.pieces)
  save_machine(changed)
}

fn save_machine(changed: Machine) {
  playback.stop()
  @machine = changed
  saves.save_machine(@open_id, changed)
}

table excuse(refusal: PieceRefusal) -> Str {
  :fixture      => "That’s bolted to the floor."
  :out_of_stock => "There are no more of those. Erase one to use it elsewhere."
}
