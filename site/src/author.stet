// An author's changes to the open order.
import widgets/toasts
import ./draft { Draft }
import ./edits
import ./hand
import ./open_order
import ./saves
import ./touches { is_touched_up }
import ./wording { Wording }

pub var is_editing = false

pub fn set_editing(is_on: Bool) {
  if is_on == @is_editing { return }
  @is_editing = is_on
  hand.start_afresh()
}

pub fn reword(wording: Wording) { saves.change_docket(open_order.id, it => it.reword(wording)) }

pub fn revise(make_change: fn(edit Draft)) {
  var changed = copy open_order.draft
  make_change(edit changed)
  if changed == open_order.draft { return }
  should_keep_par = open_order.par is not none and is_touched_up(open_order.draft, changed)
  pieces_before = open_order.machine.pieces
  open_order.save_draft(changed)

  // If the change was a slip and is put right, Undo can bring back the pieces that it took.
  if open_order.machine.pieces != pieces_before { edits.record(pieces_before) }

  // The author can't see that machine, and wouldn't otherwise know what had gone wrong.
  if should_keep_par and open_order.par is none {
    toasts.show("The par is withdrawn, since the machine that made it no longer solves the order.")
  }
}
