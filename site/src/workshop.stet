// The level that's open, and the machine that the player is building for it.
import storage
import extra/undo
import widgets/toasts
import ./grid { Square }
import ./levels
import ./logbook { Logbook }
import ./machine { Machine, Refusal }
import ./playback
import ./room { every_part }
import ./stroke { Stroke, Tool }

// A level as the player left it. Its edits can be undone only from that very machine, or else they
// would erase another tab's work.
data Shelved { machine: Machine, edits: undo.History<Machine> }

live saved = storage.slot(
  "logbook",
  Logbook {},
  from_text: logbook.from_text,
  on.outside_change: follow_other_tab(),
)

pub var level_index: Int = levels.all.find_where(it => it.id == @saved.value.open_level) else 0
pub var machine = @saved.value.machine_for(levels.all[@level_index])
pub var tool = Tool.lay(:belt)
var edits = undo.History<Machine>.new()
var shelf = Map<Text, Shelved>()

// Each pointer that's down has a stroke, which isn't part of the machine until it's lifted.
var drags = Map<Int, Stroke>()

pub live level = levels.all[@level_index]
pub live parts = every_part.filter(part => part == :belt or @level.puzzle.stock.has(part))
pub live fewest_pieces = @saved.value.fewest_pieces
pub live can_undo = @edits.can_undo()
pub live can_redo = @edits.can_redo()

// The machine as it would be if every pointer were lifted now.
pub live preview = after(@drags.values()).0

task warn_of_lost_work {
  run while @saved.is_unreadable

  toasts.show(
    "Your saved machines and scores couldn’t be read, so the game has started afresh.",
    kind: :warning,
  )
}

pub fn open_level(index: Int) {
  if index == @level_index { return }
  @shelf[@level.id] = Shelved { machine: @machine, edits: @edits }
  @level_index = index
  @tool = :lay(:belt)
  id = @level.id
  @saved.change(it => it.open_level = id)
  load_machine()
  if @shelf.swap_remove(id) is some(left) and left.machine == @machine { @edits = left.edits }
}

fn follow_other_tab() {
  if @saved.value.machine_for(@level) != @machine { load_machine() }
}

fn load_machine() {
  playback.stop()
  @machine = @saved.value.machine_for(@level)
  @drags.clear()
  @edits.clear()
}

pub fn pick(chosen: Tool) { @tool = chosen }

pub fn begin_drag(pointer: Int, stroke: Stroke) { @drags[pointer] = stroke }
pub fn cancel_drag(pointer: Int) { _ = @drags.swap_remove(pointer) }
pub fn cancel_all_drags() { @drags.clear() }

pub fn drag_to(pointer: Int, square: Square) {
  if edit @drags.get(pointer) is some(stroke) { stroke.extend_to(square) }
}

pub fn end_drag(pointer: Int) {
  if @drags.swap_remove(pointer) is some(stroke) { apply(stroke) }
}

pub fn apply(stroke: Stroke) {
  (changed, refusal) = after([stroke])
  if refusal is some(reason) { toasts.show(excuse(reason), duration: 3s) }
  commit(changed)
}

pub fn record_if_solved() {
  (solving, built) = (@level, @machine)
  @saved.change(it => it.credit(solving, built))
}

pub fn reset() { commit(@level.first_machine()) }

pub fn undo_edit() {
  if @edits.undo(edit @machine) { note_change() }
}

pub fn redo_edit() {
  if @edits.redo(edit @machine) { note_change() }
}

fn after(strokes: [Stroke]) -> (Machine, Refusal?) {
  var changed = @machine
  var refusal: Refusal? = none
  for stroke in strokes { refusal = stroke.apply(edit changed) }
  (changed, refusal)
}

fn commit(changed: Machine) {
  if changed == @machine { return }
  @edits.record(@machine)
  @machine = changed
  note_change()
}

fn note_change() {
  playback.stop()
  (solving, built) = (@level, @machine)
  @saved.change(it => it.keep(solving, built))
}

table excuse(refusal: Refusal) -> Str {
  :fixture      => "That’s bolted to the floor."
  :out_of_stock => "There are no more of those. Erase one to use it elsewhere."
}
