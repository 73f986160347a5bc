// The order that's open, and the machine that the player is building for it.
import page
import storage
import extra/undo
import widgets/toasts
import ./docket { Docket, Parcel }
import ./draft { Draft }
import ./filing { filing }
import ./flaws { puzzle_of }
import ./grid { Square }
import ./levels
import ./logbook { Logbook }
import ./machine { Machine, Pieces, PieceRefusal }
import ./playback
import ./room { every_part }
import ./sheet { Sheet }
import ./stroke { Stroke, Tool }
import ./touches { is_touched_up }
import ./wording { Wording }

// An order as the player left it. Its edits can be undone only from those very pieces, or else they
// would erase another tab's work.
data Shelved { pieces: Pieces, edits: undo.History<Pieces> }

live saved = storage.slot(
  "logbook",
  Logbook {},
  from_text: logbook.from_text,
  on.outside_change: follow_other_tab(),
)

live filed = filing(on.outside_change: follow_other_tab())

// This isn't in the logbook, or opening an order could undo another tab's work on one of the
// twelve.
live last_opened = storage.slot<Text>("open", "")

pub live dockets = @filed.cabinet.dockets
pub var open_id: Text = or_first_level(@last_opened.found else @saved.value.open_level)
pub live docket: Docket? = @dockets.get(@open_id)

// This is none while one of the player's own orders is open.
pub live level_index = levels.all.find_where(it => it.id == or_first_level(@open_id))

pub live sheet = match @level_index {
  some(index) => Sheet.of_level(levels.all[index], @saved.value)
  none => Sheet.of_docket(@dockets[@open_id])
}

// These are this tab's own copies, by which it can tell when another tab has changed the order.
pub var draft = @sheet.draft
pub var machine = @sheet.saved_machine
pub var is_editing = false
pub var tool = Tool.lay(:belt)
var edits = undo.History<Pieces>.new()
var shelf = Map<Text, Shelved>()

// Each pointer that's down has a stroke, which isn't part of the machine until it's lifted.
var drags = Map<Int, Stroke>()

pub live can_edit = @docket?.is_received == false
pub live puzzle = puzzle_of(@draft)
pub live parts = every_part.filter(part => part == :belt or @draft.stock.has(part))
pub live eraser: Tool = if @is_editing { :furnish(:floor) } else { :eraser }
pub live fewest_pieces = @saved.value.fewest_pieces
pub live can_undo = @edits.can_undo()
pub live can_redo = @edits.can_redo()

// The machine as it would be if every pointer were lifted now.
pub live preview = if @is_editing {
  furnished(@drags.values()).machine_of(@machine.pieces)
} else {
  after(@drags.values()).0
}

task warn_of_lost_work {
  run while @saved.is_unreadable

  toasts.show(
    "Your saved machines and scores couldn’t be read, so the game has started afresh.",
    kind: :warning,
  )
}

task warn_of_lost_orders {
  run while @filed.unreadable > 0

  toasts.show(
    "{@filed.unreadable} of your orders couldn’t be read, and had to be left out.",
    kind: :warning,
    duration: 0s,
  )
}

// An id may name an order that has been deleted, or that couldn't be read.
fn or_first_level(id: Str) -> Text {
  if @dockets.has(id) or levels.all.any(it => it.id == id) { id } else { levels.all[0].id }
}

pub fn open(take id: Text) {
  if id == @open_id { return }
  @shelf[@open_id] = Shelved { pieces: @machine.pieces, edits: @edits }
  @open_id = id
  @is_editing = false
  @tool = :lay(:belt)
  @last_opened.set(id)
  load_machine()
  @edits.clear()
  if @shelf.swap_remove(id) is some(left) and left.pieces == @machine.pieces { @edits = left.edits }
}

pub fn write_order() {
  id = page.uuid()
  @filed.add(id, Docket.written(@sheet.wording, @draft))
  open(id)
  set_editing(true)
}

pub fn receive(parcel: Parcel) { open(@filed.receive(parcel)) }

pub fn set_editing(is_on: Bool) {
  if is_on == @is_editing { return }
  @is_editing = is_on
  @tool = if is_on { :furnish(:crate) } else { :lay(:belt) }
  @drags.clear()
}

pub fn reword(wording: Wording) { change_docket(it => it.reword(wording)) }

pub fn revise(make_change: fn(edit Draft)) {
  var changed = @draft
  make_change(edit changed)
  if changed == @draft { return }
  playback.stop()
  should_keep_par = @sheet.par is not none and is_touched_up(@draft, changed)
  refitted = changed.machine_of(@machine.pieces)

  // If the change was a slip and is put right, Undo can bring back the pieces that it took.
  if refitted.pieces != @machine.pieces { @edits.record(@machine.pieces) }
  @draft = changed
  @machine = refitted
  change_docket(it => it.revise(changed))

  // The author can't see that machine, and wouldn't otherwise know what had gone wrong.
  if should_keep_par and @sheet.par is none {
    toasts.show("The par is withdrawn, since the machine that made it no longer solves the order.")
  }
}

pub fn delete_order(id: Str) {
  @filed.delete(id)
  leave_deleted_orders()
}

// An order that's received again has the same id, and mustn't get its old Undo back.
fn leave_deleted_orders() {
  open(or_first_level(@open_id))
  @shelf.retain((id, _) => or_first_level(id) == id)
}

fn follow_other_tab() {
  leave_deleted_orders()
  if @sheet.saved_machine.pieces != @machine.pieces { @edits.clear() }
  if @sheet.draft != @draft or @sheet.saved_machine != @machine { load_machine() }
}

fn load_machine() {
  playback.stop()
  @draft = @sheet.draft
  @machine = @sheet.saved_machine
  @drags.clear()
}

pub fn pick(chosen: Tool) { @tool = chosen }

pub fn begin_drag(pointer: Int, stroke: Stroke) { @drags[pointer] = stroke }
pub fn cancel_drag(pointer: Int) { _ = @drags.swap_remove(pointer) }
pub fn cancel_all_drags() { @drags.clear() }

pub fn drag_to(pointer: Int, square: Square) {
  if edit @drags.get(pointer) is some(stroke) { stroke.extend_to(square) }
}

pub fn end_drag(pointer: Int) {
  if @drags.swap_remove(pointer) is some(stroke) { apply(stroke) }
}

pub fn apply(stroke: Stroke) {
  if @is_editing { return revise(it => stroke.furnish(edit it)) }
  (changed, refusal) = after([stroke])
  if refusal is some(reason) { toasts.show(excuse(reason), duration: 3s) }
  commit(changed)
}

pub fn record_if_solved() {
  built = @machine
  match @level_index {
    some(index) => @saved.change(it => it.credit(levels.all[index], built))
    none => change_docket(it => it.credit(built.pieces))
  }
}

pub fn reset() { commit(@sheet.first_machine) }

pub fn undo_edit() { retrace(is_forward: false) }
pub fn redo_edit() { retrace(is_forward: true) }

// The order may have changed since a step was taken, so each is rebuilt for it as it now stands.
fn retrace(is_forward: Bool) {
  var pieces = copy @machine.pieces
  while if is_forward { @edits.redo(edit pieces) } else { @edits.undo(edit pieces) } {
    rebuilt = @draft.machine_of(pieces)
    if rebuilt == @machine { continue }
    @machine = rebuilt
    return note_change()
  }
}

fn after(strokes: [Stroke]) -> (Machine, PieceRefusal?) {
  var changed = @machine
  var refusal: PieceRefusal? = none
  for stroke in strokes { refusal = stroke.apply(edit changed) }
  (changed, refusal)
}

fn furnished(strokes: [Stroke]) -> Draft {
  var changed = @draft
  for stroke in strokes { stroke.furnish(edit changed) }
  changed
}

fn commit(changed: Machine) {
  if changed == @machine { return }
  @edits.record(@machine.pieces)
  @machine = changed
  note_change()
}

fn note_change() {
  playback.stop()
  built = @machine
  match @level_index {
    some(index) => @saved.change(it => it.keep(levels.all[index], built))
    none => change_docket(it => it.keep(built.pieces))
  }
}

fn change_docket(make_change: pure fn(edit Docket)) { @filed.change(@open_id, make_change) }

table excuse(refusal: PieceRefusal) -> Str {
  :fixture      => "That’s bolted to the floor."
  :out_of_stock => "There are no more of those. Erase one to use it elsewhere."
}
