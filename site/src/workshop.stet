// The order that's open, and the machine that the player is building for it.
import page
import widgets/toasts
import ./docket { Docket, Parcel }
import ./draft { Draft }
import ./edits
import ./grid { Square }
import ./machine { Machine, PieceRefusal }
import ./open_order
import ./saves
import ./stroke { Stroke, Tool }
import ./touches { is_touched_up }
import ./wording { Wording }

pub var is_editing = false
pub var tool = Tool.lay(:belt)

// Each pointer that's down has a stroke, which isn't part of the machine until it's lifted.
var drags = Map<Int, Stroke>()

pub live eraser: Tool = if @is_editing { :furnish(:floor) } else { :eraser }

// The machine as it would be if every pointer were lifted now.
pub live preview = if @is_editing {
  furnished(@drags.values()).machine_of(open_order.machine.pieces)
} else {
  built_with(@drags.values()).0
}

pub fn open(id: Str) {
  if id == open_order.id { return }
  edits.put_on_shelf()
  open_order.switch_to(id)
  edits.take_from_shelf()
  @is_editing = false
  @tool = :lay(:belt)
  @drags.clear()
}

pub fn write_order() {
  id = page.uuid()
  saves.add_docket(id, Docket.written(open_order.wording, open_order.draft))
  open(id)
  set_editing(true)
}

pub fn receive(parcel: Parcel) { open(saves.receive(parcel)) }

pub fn set_editing(is_on: Bool) {
  if is_on == @is_editing { return }
  @is_editing = is_on
  @tool = if is_on { :furnish(:crate) } else { :lay(:belt) }
  @drags.clear()
}

pub fn reword(wording: Wording) { saves.change_docket(open_order.id, it => it.reword(wording)) }

pub fn revise(make_change: fn(edit Draft)) {
  var changed = copy open_order.draft
  make_change(edit changed)
  if changed == open_order.draft { return }
  should_keep_par = open_order.par is not none and is_touched_up(open_order.draft, changed)
  pieces_before = open_order.machine.pieces
  open_order.save_draft(changed)

  // If the change was a slip and is put right, Undo can bring back the pieces that it took.
  if open_order.machine.pieces != pieces_before { edits.record(pieces_before) }

  // The author can't see that machine, and wouldn't otherwise know what had gone wrong.
  if should_keep_par and open_order.par is none {
    toasts.show("The par is withdrawn, since the machine that made it no longer solves the order.")
  }
}

pub fn delete_order(id: Str) {
  saves.delete_docket(id)
  leave_deleted_orders()
}

fn leave_deleted_orders() {
  open(saves.or_first_level(open_order.id))
  edits.forget_deleted_orders()
}

pub fn follow_other_tab() {
  leave_deleted_orders()
  if open_order.has_stale_pieces() { edits.forget_steps() }
  if open_order.is_stale() {
    open_order.load()
    @drags.clear()
  }
}

pub fn pick(chosen: Tool) { @tool = chosen }

pub fn begin_drag(pointer: Int, stroke: Stroke) { @drags[pointer] = stroke }
pub fn cancel_drag(pointer: Int) { _ = @drags.swap_remove(pointer) }
pub fn cancel_all_drags() { @drags.clear() }

pub fn drag_to(pointer: Int, square: Square) {
  if edit @drags.get(pointer) is some(stroke) { stroke.extend_to(square) }
}

pub fn end_drag(pointer: Int) {
  if @drags.swap_remove(pointer) is some(stroke) { apply(stroke) }
}

pub fn apply(stroke: Stroke) {
  if @is_editing { return revise(it => stroke.furnish(edit it)) }
  (changed, refusal) = built_with([stroke])
  if refusal is some(reason) { toasts.show(excuse(reason), duration: 3s) }
  edits.record_and_save(changed)
}

fn built_with(strokes: [Stroke]) -> (Machine, PieceRefusal?) {
  var changed = open_order.machine
  var refusal: PieceRefusal? = none
  for stroke in strokes { refusal = stroke.apply(edit changed) }
  (changed, refusal)
}

fn furnished(strokes: [Stroke]) -> Draft {
  var changed = open_order.draft
  for stroke in strokes { stroke.furnish(edit changed) }
  changed
}

table excuse(refusal: PieceRefusal) -> Str {
  :fixture      => "That’s bolted to the floor."
  :out_of_stock => "There are no more of those. Erase one to use it elsewhere."
}
