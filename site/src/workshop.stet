// Takes the player from one order to another, and keeps Undo, the tools and editing in step.
import page
import ./author
import ./docket { Docket, Parcel }
import ./edits
import ./hand
import ./open_order
import ./saves

pub fn open(id: Str) {
  if id == open_order.id { return }
  edits.put_on_shelf()
  open_order.switch_to(id)
  edits.take_from_shelf()
  author.set_editing(false)
  hand.start_afresh()
}

pub fn write_order() {
  id = page.uuid()
  saves.add_docket(id, Docket.written(open_order.wording, open_order.draft))
  open(id)
  author.set_editing(true)
}

pub fn receive(parcel: Parcel) { open(saves.receive(parcel)) }

pub fn delete_order(id: Str) {
  saves.delete_docket(id)
  leave_deleted_orders()
}

fn leave_deleted_orders() {
  open(saves.or_first_level(open_order.id))
  edits.forget_deleted_orders()
}

// saves.stet calls this once it has read what another tab saved.
pub fn follow_other_tab() {
  leave_deleted_orders()
  if open_order.has_stale_pieces() { edits.forget_steps() }
  if open_order.is_stale() {
    open_order.load()
    hand.cancel_all_drags()
  }
}
