// The whole list of the player's own orders. It's only read, and changes go to the drawers.
import ./docket { Docket, Parcel }
import ./drawer { Drawer }
import ./likeness { Likeness, are_one_order, look_the_same }

pub type Cabinet {
  // They're keyed by id, with the oldest first.
  pub readonly dockets: Map<Text, Docket>,
  // How many saved orders were left out, in all of the drawers.
  pub readonly unreadable: Size,
}

// If two drawers have one order, it's listed in the earlier's place, as the later has it.
pub fn Cabinet.of(drawers: [Drawer]) -> Cabinet {
  var dockets = Map<Text, Docket>()
  for drawer in drawers {
    for id, docket in drawer.dockets { dockets[id] = docket }
  }

  Cabinet { dockets, unreadable: drawers.sum(drawer => drawer.unreadable) }
}

// Where a link leads: to an order that has been received already, or to one that has to be added.
pub type Destination = known(id: Text) | new(id: Text, docket: Docket)

pub fn Cabinet.destination_of(self, parcel: Parcel) -> Destination {
  claim match result {
    :known(id) => @dockets.get(id) is some(docket) and is_received_as(docket, parcel)
    :new(id, docket) =>
      not @dockets.has(id) and docket == Docket.received(parcel) and is_received_as(docket, parcel)
  }

  // It's added just when no received order looks the same, so two links never make a double.
  claim (result is :known(_)) == any _, docket in @dockets { is_received_as(docket, parcel) }

  // Opening the same link twice never makes two orders.
  claim if any _, docket in @dockets { docket.is_received and docket.parcel() == parcel } {
    result is :known(_)
  }

  // Of doubles that were saved, it goes to the older, so every link to them goes to the same one.
  claim every index, entry in @dockets.entry_list() {
    if result == :known(entry.key) {
      every earlier in 0..index { not is_received_as(@dockets.value_at(earlier), parcel) }
    }
  }

  for id, docket in @dockets {
    if is_received_lookalike(docket, parcel) { return :known(id) }
  }

  :new(@unused_id_for(parcel), Docket.received(parcel))
}

// Every tab gives an order the same id, so those that receive it at once don't make doubles.
fn Cabinet.unused_id_for(self, parcel: Parcel) -> Text {
  claim not @dockets.has(result)

  var id = Likeness.of(parcel).fingerprint()

  // It's taken if the order is here already, but has lost its par to a damaged save.
  while @dockets.has(id) { id.add("+") }
  id
}

spec fn is_received_as(docket: Docket, parcel: Parcel) -> Bool {
  docket.is_received and docket.parcel() is some(held) and look_the_same(held, parcel)
}

fn is_received_lookalike(docket: Docket, parcel: Parcel) -> Bool {
  docket.is_received and docket.parcel() is some(held) and are_one_order(held, parcel)
}
