// Keeps the player's own orders in the browser. A tab hears of another's saves a moment late, so
// two that write under one key can lose a change. That's why each new order has a key to itself.
import storage
import widgets/toasts
import ./cabinet { Cabinet }
import ./docket { Docket, Parcel }

// Older saves have all of their orders under this key, and they stay there. The other keys are
// "orders/PLACE/ID", where the place says how far down the list an order comes.
const shared_key = "orders"

// The orders under one key. `stored` is what the key held when this tab last read or wrote it.
data Drawer { orders: Cabinet, stored: Text? = none, is_saved: Bool = false }

pub helper filing(on.outside_change) {
  var drawers = read_drawers(Map())
  live other_tabs = storage.watch(shared_key, on.outside_change: follow_other_tab())
  pub live orders = Cabinet.joined(@drawers.map((_, drawer) => copy drawer.orders))

  fn follow_other_tab() {
    catch_up()
    on.outside_change()
  }

  fn catch_up() { @drawers = read_drawers(@drawers) }

  pub fn add(id: Str, docket: Docket) {
    catch_up()
    _ = add_drawer(id, docket)
    save_all()
  }

  // This writes under no key but a new one, so it can't undo what another tab is doing.
  pub fn receive(parcel: Parcel) -> Text {
    catch_up()
    var all = copy @orders
    new_id = all.id_for(parcel)
    id = all.receive(new_id, parcel)
    if id == new_id { save(add_drawer(id, all.dockets[id])) }
    id
  }

  pub fn change(id: Str, make_change: pure fn(edit Docket)) {
    change_drawers_with(id, it => it.change(id, make_change))
  }

  pub fn delete(id: Str) { change_drawers_with(id, it => it.delete(id)) }

  // Two tabs that received an order at once may each have given it a drawer.
  fn change_drawers_with(id: Str, make_change: pure fn(edit Cabinet)) {
    catch_up()
    for key in @drawers.keys() {
      if not @drawers[key].orders.dockets.has(id) { continue }
      make_change(edit @drawers[key].orders)
      @drawers[key].is_saved = false
    }

    save_all()
  }

  fn add_drawer(id: Str, docket: Docket) -> Text {
    last_place = @drawers.keys().map(key => place_in(key)).max() else 0
    key = "{shared_key}/{last_place + 1}/{id}"
    @drawers[key] = Drawer { orders: Cabinet() }
    @drawers[key].orders.add(id, docket)
    key
  }

  // This also tries again where a save has failed, and drops the orders that couldn't be read.
  fn save_all() {
    for key in @drawers.keys() {
      if not @drawers[key].is_saved or @drawers[key].orders.unreadable > 0 { save(key) }
    }
  }

  fn save(key: Str) {
    text = cabinet.to_text(@drawers[key].orders)
    stored: Text? = if text.is_empty() { none } else { text }
    if stored == @drawers[key].stored or Storage.set(:local, key, stored) {
      @drawers[key] = Drawer { orders: @drawers[key].orders.readable(), stored, is_saved: true }
    }
  }

  task warn_of_unsaved_work {
    run while @drawers.any((_, drawer) => not drawer.is_saved)
    restart on @drawers

    // Unlike a plain toast, one that is awaited goes when this task stops.
    notice = "Your changes couldn’t be saved on this device."
    _ = await toasts.show_with_button(notice, "OK", kind: :error, duration: 0s)
  }
}

// A known drawer is kept, even if it's unsaved, unless another tab has written under its key.
fn read_drawers(known: Map<Text, Drawer>) -> Map<Text, Drawer> {
  var keys = Set.of(known.keys())
  for key in Storage.keys(:local) {
    if key == shared_key or key.starts_with("{shared_key}/") { keys.add(key) }
  }

  var drawers = Map<Text, Drawer>()
  for key in keys.keys().sorted_by(key => (place_in(key), copy key)) {
    stored = Storage.get(:local, key)
    drawers[key] = if known.get(key) is some(drawer) and drawer.stored == stored {
      drawer
    } else {
      Drawer { orders: cabinet.from_text(stored else ""), stored, is_saved: true }
    }
  }

  drawers
}

fn place_in(key: Str) -> Int { key.split('/').list().get(1)?.to_int() else 0 }
