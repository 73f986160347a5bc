// The player's own orders that are saved under one key. That's just one, except in an older save.
import json
import ./docket { Docket }

pub type Drawer {
  // They're keyed by id, with the oldest first.
  pub readonly dockets: Map<Text, Docket> = Map(),
  // How many saved orders were left out when this was read.
  pub readonly unreadable: Size = 0,
}

pub fn Drawer.new() -> Drawer { Drawer {} }

pub fn Drawer.readable(self) -> Drawer { Drawer { dockets: @dockets } }

// Each order has a line to itself, so no damage to one can make another unreadable.
pub fn to_text(drawer: Drawer) -> Text {
  drawer.dockets.map((id, docket) => json.encode((id, copy docket))).join("\n")
}

pub fn from_text(text: Str) -> Drawer {
  lines = text.lines()
  entries = lines.filter_map(entry_in)
  Drawer { unreadable: lines.size - entries.size, dockets: Map.of_pairs(entries) }
}

fn entry_in(line: Str) -> (Text, Docket)? {
  {
    saved = json.parse(line)
    (saved.root().item(0).text(), Docket.from_saved(saved.root().item(1)))
  } catch _ {
    return none
  }
}

pub fn Drawer.add(edit self, id: Str, docket: Docket) {
  require not @dockets.has(id)
  claim @dockets.get(id) == docket
  claim every other: Text {
    other == id or @dockets.get(other) == old @dockets.get(other)
  }

  @dockets[id] = docket
}

// This does nothing if there's no such order, as when another tab has just deleted it.
pub fn Drawer.change(edit self, id: Str, make_change: pure fn(edit Docket)) {
  claim every other: Text {
    other == id or @dockets.get(other) == old @dockets.get(other)
  }

  if edit @dockets.get(id) is some(docket) { make_change(edit docket) }
}

pub fn Drawer.delete(edit self, id: Str) {
  claim every other: Text {
    @dockets.get(other) == if other == id { none } else { old @dockets.get(other) }
  }

  @dockets.retain((other, _) => other != id)
}
