// The tool that's in hand, and the strokes that are made with it.
import widgets/toasts
import ./author
import ./draft { Draft }
import ./edits
import ./grid { Square }
import ./machine { Machine, PieceRefusal }
import ./open_order
import ./stroke { Stroke, Tool }

pub var tool = Tool.lay(:belt)

// Each pointer that's down has a stroke, which isn't part of the machine until it's lifted.
var drags = Map<Int, Stroke>()

pub live eraser: Tool = if author.is_editing { :furnish(:floor) } else { :eraser }

// The machine as it would be if every pointer were lifted now.
pub live preview = if author.is_editing {
  furnished(@drags.values()).machine_of(open_order.machine.pieces)
} else {
  built_with(@drags.values()).0
}

pub fn start_afresh() {
  @tool = if author.is_editing { :furnish(:crate) } else { :lay(:belt) }
  cancel_all_drags()
}

pub fn pick(chosen: Tool) { @tool = chosen }

pub fn begin_drag(pointer: Int, stroke: Stroke) { @drags[pointer] = stroke }
pub fn cancel_drag(pointer: Int) { _ = @drags.swap_remove(pointer) }
pub fn cancel_all_drags() { @drags.clear() }

pub fn drag_to(pointer: Int, square: Square) {
  if edit @drags.get(pointer) is some(stroke) { stroke.extend_to(square) }
}

pub fn end_drag(pointer: Int) {
  if @drags.swap_remove(pointer) is some(stroke) { apply(stroke) }
}

pub fn apply(stroke: Stroke) {
  if author.is_editing { return author.revise(it => stroke.furnish(edit it)) }
  (changed, refusal) = built_with([stroke])
  if refusal is some(reason) { toasts.show(excuse(reason), duration: 3s) }
  edits.record_and_save(changed)
}

fn built_with(strokes: [Stroke]) -> (Machine, PieceRefusal?) {
  var changed = open_order.machine
  var refusal: PieceRefusal? = none
  for stroke in strokes { refusal = stroke.apply(edit changed) }
  (changed, refusal)
}

fn furnished(strokes: [Stroke]) -> Draft {
  var changed = open_order.draft
  for stroke in strokes { stroke.furnish(edit changed) }
  changed
}

table excuse(refusal: PieceRefusal) -> Str {
  :fixture      => "That’s bolted to the floor."
  :out_of_stock => "There are no more of those. Erase one to use it elsewhere."
}
