// Keeps the player's own orders in the browser. A tab hears of another's saves a moment late, so
// two that write under one key can lose a change. That's why each new order has a drawer to itself.
import storage
import widgets/toasts
import ./cabinet { Cabinet }
import ./docket { Docket, Parcel }
import ./drawer { Drawer }
import ./drawer_keys

// `stored` is what the drawer's key held when this tab last read or wrote it.
data Filed { drawer: Drawer, stored: Text? = none, is_saved: Bool = false }

pub helper filing(on.outside_change) {
  // These are keyed as they are in the browser's storage, and are in the order of the list.
  var filed = read_all(Map())
  pub live cabinet = Cabinet.of(@filed.map((_, entry) => copy entry.drawer))

  // Nothing reads this, but it's the `live` line that starts the watch and keeps it listening.
  live other_tabs = storage.watch(drawer_keys.common_prefix, on.outside_change: reread_and_report())

  fn reread_and_report() {
    reread()
    on.outside_change()
  }

  // Each change begins with this, since another tab may have saved what this one hasn't yet heard.
  fn reread() { @filed = read_all(@filed) }

  pub fn add(id: Str, docket: Docket) {
    reread()
    _ = add_drawer(id, docket)
    save_all()
  }

  // Gives the order's id. This writes under no key but a new one, so it can't undo what another tab
  // is doing.
  pub fn receive(parcel: Parcel) -> Text {
    reread()
    match @cabinet.destination_of(parcel) {
      :known(id) => id
      :new(id, docket) => {
        save(add_drawer(id, docket))
        id
      }
    }
  }

  pub fn change(id: Str, make_change: pure fn(edit Docket)) {
    change_drawers_with(id, it => it.change(id, make_change))
  }

  pub fn delete(id: Str) { change_drawers_with(id, it => it.delete(id)) }

  // Two tabs that received an order at once may each have given it a drawer.
  fn change_drawers_with(id: Str, make_change: pure fn(edit Drawer)) {
    reread()
    for key in @filed.keys() {
      if not @filed[key].drawer.dockets.has(id) { continue }
      make_change(edit @filed[key].drawer)
      @filed[key].is_saved = false
    }

    save_all()
  }

  // Gives the new drawer's key.
  fn add_drawer(id: Str, docket: Docket) -> Text {
    key = drawer_keys.after(@filed.keys(), id)
    @filed[key] = Filed { drawer: Drawer() }
    @filed[key].drawer.add(id, docket)
    key
  }

  // This also tries again where a save has failed, and drops the orders that couldn't be read.
  fn save_all() {
    for key in @filed.keys() {
      if not @filed[key].is_saved or @filed[key].drawer.unreadable > 0 { save(key) }
    }
  }

  fn save(key: Str) {
    text = drawer.to_text(@filed[key].drawer)
    stored: Text? = if text.is_empty() { none } else { text }
    if stored == @filed[key].stored or Storage.set(:local, key, stored) {
      @filed[key] = Filed { drawer: @filed[key].drawer.readable(), stored, is_saved: true }
    }
  }

  task warn_of_unsaved_work {
    run while @filed.any((_, entry) => not entry.is_saved)
    restart on @filed

    // Unlike a plain toast, one that is awaited goes when this task stops.
    notice = "Your changes couldn’t be saved on this device."
    _ = await toasts.show_with_button(notice, "OK", kind: :error, duration: 0s)
  }
}

// A known drawer is kept, even if it's unsaved, unless another tab has written under its key.
fn read_all(known: Map<Text, Filed>) -> Map<Text, Filed> {
  var filed = Map<Text, Filed>()
  for key in drawer_keys.among(Set.of(known.keys() + Storage.keys(:local)).keys()) {
    stored = Storage.get(:local, key)
    filed[key] = if known.get(key) is some(entry) and entry.stored == stored {
      entry
    } else {
      Filed { drawer: drawer.from_text(stored else ""), stored, is_saved: true }
    }
  }

  filed
}
