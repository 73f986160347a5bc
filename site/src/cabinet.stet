// The player's own orders. They're saved apart from the logbook, which has the twelve.
import json
import ./docket { Docket, Parcel }
import ./likeness { Likeness, are_one_order, look_the_same }

pub type Cabinet {
  // They're keyed by id, with the oldest first.
  pub readonly dockets: Map<Text, Docket> = Map(),
  // How many saved orders were left out when this was read.
  pub readonly unreadable: Size = 0,
}

pub fn Cabinet.new() -> Cabinet { Cabinet {} }

pub fn Cabinet.joined(parts: [Cabinet]) -> Cabinet {
  var whole = Cabinet { unreadable: parts.sum(part => part.unreadable) }
  for part in parts {
    for id, docket in part.dockets { whole.dockets[id] = docket }
  }

  whole
}

pub fn Cabinet.readable(self) -> Cabinet { Cabinet { dockets: @dockets } }

// Each order has a line to itself, so no damage to one can make another unreadable.
pub fn to_text(cabinet: Cabinet) -> Text {
  cabinet.dockets.map((id, docket) => json.encode((id, copy docket))).join("\n")
}

pub fn from_text(text: Str) -> Cabinet {
  lines = text.lines()
  entries = lines.filter_map(entry_in)
  Cabinet { unreadable: lines.size - entries.size, dockets: Map.of_pairs(entries) }
}

fn entry_in(line: Str) -> (Text, Docket)? {
  {
    saved = json.parse(line)
    (saved.root().item(0).text(), Docket.from_saved(saved.root().item(1)))
  } catch _ {
    return none
  }
}

pub fn Cabinet.add(edit self, id: Str, docket: Docket) {
  require not @dockets.has(id)
  claim @dockets.get(id) == docket
  claim every other: Text {
    other == id or @dockets.get(other) == old @dockets.get(other)
  }

  @dockets[id] = docket
}

// Every tab gives an order the same id, so those that receive it at once don't make doubles.
pub fn Cabinet.id_for(self, parcel: Parcel) -> Text {
  claim not @dockets.has(result)

  var id = Likeness.of(parcel).fingerprint()

  // It's taken if the order is here already, though it may have lost its par to a damaged save.
  while @dockets.has(id) { id.add("+") }
  id
}

// Gives the id that the order is under. That's `new_id`, unless it has been received before.
pub fn Cabinet.receive(edit self, new_id: Str, parcel: Parcel) -> Text {
  require not @dockets.has(new_id)
  claim @dockets.get(result) is some(docket) and is_received_as(docket, parcel)
  claim every id, docket in old @dockets { @dockets.get(id) == docket }

  // It's added just when no received order looks the same, so two links never make a double.
  claim if any _, docket in old @dockets { is_received_as(docket, parcel) } {
    identical(self, old self)
  } else {
    @dockets.get(result) == Docket.received(parcel)
  }

  // Opening the same link twice never makes two orders.
  claim if any _, docket in old @dockets { docket.is_received and docket.parcel() == parcel } {
    identical(self, old self)
  }

  // Of doubles that were saved, it goes to the older, so every link to them goes to the same one.
  claim every index, entry in (old @dockets).entry_list() {
    if entry.key == result {
      every earlier in 0..index { not is_received_as((old @dockets).value_at(earlier), parcel) }
    }
  }

  for id, docket in @dockets {
    if is_received_lookalike(docket, parcel) { return id }
  }

  @add(new_id, Docket.received(parcel))
  new_id
}

spec fn is_received_as(docket: Docket, parcel: Parcel) -> Bool {
  docket.is_received and docket.parcel() is some(held) and look_the_same(held, parcel)
}

fn is_received_lookalike(docket: Docket, parcel: Parcel) -> Bool {
  docket.is_received and docket.parcel() is some(held) and are_one_order(held, parcel)
}

// This does nothing if there's no such order, as when another tab has just deleted it.
pub fn Cabinet.change(edit self, id: Str, make_change: pure fn(edit Docket)) {
  claim every other: Text {
    other == id or @dockets.get(other) == old @dockets.get(other)
  }

  if edit @dockets.get(id) is some(docket) { make_change(edit docket) }
}

pub fn Cabinet.delete(edit self, id: Str) {
  claim every other: Text {
    @dockets.get(other) == if other == id { none } else { old @dockets.get(other) }
  }

  @dockets.retain((other, _) => other != id)
}
