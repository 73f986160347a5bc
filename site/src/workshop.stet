// The level that's open, and the machine that the player is building for it.
import extra/undo
import widgets/toasts
import ./grid { Square }
import ./levels
import ./machine { Machine, Refusal }
import ./playback
import ./room { every_part }
import ./stroke { Stroke, Tool }

// A stroke isn't part of the machine until its pointer is lifted.
data Drag { pointer: Int, stroke: Stroke }

pub var level_index = 0
pub var machine = levels.all[0].first_machine()
pub var tool = Tool.lay(:belt)
var drag: Drag? = none
var edits = undo.History<Machine>.new()

pub live level = levels.all[@level_index]
pub live parts = every_part.filter(part => part == :belt or @level.stock.has(part))
pub live can_undo = @edits.can_undo()
pub live can_redo = @edits.can_redo()

// The machine as it would be if the pointer were lifted now.
pub live preview = if @drag is some(drag) { after(drag.stroke).0 } else { @machine }

pub fn open_level(index: Int) {
  if index == @level_index { return }
  playback.stop()
  @level_index = index
  @machine = @level.first_machine()
  @tool = :lay(:belt)
  @drag = none
  @edits.clear()
}

pub fn pick(chosen: Tool) { @tool = chosen }

pub fn begin_drag(pointer: Int, stroke: Stroke) { @drag = Drag { pointer, stroke } }
pub fn cancel_drag() { @drag = none }

pub fn drag_to(pointer: Int, square: Square) {
  if edit @drag is some(drag) and drag.pointer == pointer { drag.stroke.extend_to(square) }
}

pub fn end_drag(pointer: Int) {
  if @drag?.pointer != pointer { return }
  if @drag.take() is some(drag) { apply(drag.stroke) }
}

pub fn apply(stroke: Stroke) {
  (changed, refusal) = after(stroke)
  if refusal is some(reason) { toasts.show(excuse(reason), duration: 3s) }
  commit(changed)
}

pub fn clear() { commit(@level.empty_machine()) }

pub fn undo_edit() {
  if @edits.undo(edit @machine) { note_change() }
}

pub fn redo_edit() {
  if @edits.redo(edit @machine) { note_change() }
}

fn after(stroke: Stroke) -> (Machine, Refusal?) {
  var changed = @machine
  refusal = stroke.apply(edit changed)
  (changed, refusal)
}

fn commit(changed: Machine) {
  if changed == @machine { return }
  @edits.record(@machine)
  @machine = changed
  note_change()
}

fn note_change() { playback.stop() }

table excuse(refusal: Refusal) -> Str {
  :fixture      => "That’s bolted to the floor."
  :out_of_stock => "There are no more of those. Erase one to use it elsewhere."
}
