import random
import ./early_bird { five_belts }
import ./helpers { at, plain }
import ./letter { Stamp }
import ./samples
import ./wishes { Wish }

// Opens a link as the page does, and gives the id of the order that it leads to.
fn receive(edit orders: Drawer, parcel: Parcel) -> Text {
  match Cabinet.of([orders]).destination_of(parcel) {
    :known(id) => id
    :new(id, docket) => {
      orders.add(id, docket)
      id
    }
  }
}

test "an order is received once, beside its author's own, and again if its par differs" {
  var orders = drawer.three_orders()
  new = receive(edit orders, early_bird.parcel())
  expect receive(edit orders, early_bird.parcel()) == new
  newer = receive(edit orders, Parcel { ..early_bird.parcel(), solution: five_belts() })
  orders.delete("first")
  expect Cabinet.of([orders]).dockets.keys() == ["second", "third", new, newer]
}

fn drawn(seed: u32) -> Parcel {
  Parcel { ..early_bird.parcel(), draft: samples.written(seed).0 }
}

test "an order that was entered in another way goes to the one that's there" (seed: u32) {
  var rng = random.new(seed), again = drawn(seed), orders = Drawer()
  first = receive(edit orders, again)
  rng.shuffle(edit again.draft.stock)
  again.draft.set_stock(:belt, rng.below(5))
  for index in 0..again.draft.mailbags.size { rng.shuffle(edit again.draft.mailbags[index].post) }
  for stamp in Stamp.all {
    if again.draft.needs(stamp) { again.draft.switch_stamp(stamp, rng.below(2) == 0) }
  }

  rng.shuffle(edit again.draft.chosen_stamps)
  again.solution = Map.of(five_belts().keys()[..3], square => (square, five_belts()[square]))
  expect Cabinet.of([orders]).destination_of(again) == :known(first)
}

test "any difference that a player could find makes another order" {
  var first = early_bird.parcel(), orders = Drawer()
  first.draft.mailbags.push(first.draft.mailbags[0])
  first.draft.mailbags[1].post.push(at(16, plain))
  var second = copy first
  match each(0..=12) {
    0 => second.wording.title = "Early bird"
    1 => second.wording.story = "Once"
    2 => second.wording.hint = "Belts"
    3 => second.draft.put(0, :crate)
    4 => second.draft.put(18, :slot(:north))
    5 => second.draft.set_stock(:copier, 1)
    6 => second.draft.switch_stamp(:blue, true)
    7 => second.draft.mailbags[1].post[1].tick = 15
    8 => second.draft.mailbags[0].wishes.a = Wish { letter: plain, by_tick: 3 }
    9 => second.draft.mailbags[1].wishes.b = Wish { letter: plain, by_tick: 2 }
    10 => second.draft.mailbags.reverse()
    11 => second.draft.mailbags.truncate(1)
    else => second.solution = five_belts()
  }

  ids = [receive(edit orders, first), receive(edit orders, second)]
  expect orders.dockets.keys() == ids
}

test "doubles that were saved both stay, and either link goes to the older" {
  var one = early_bird.parcel(), other = early_bird.parcel(), orders = Drawer()
  one.draft.stock = [:copier, :trip_flap]
  other.draft.stock = [:trip_flap, :copier]
  orders.add("older", Docket.received(one))
  orders.add("newer", Docket.received(other))
  saved = Cabinet.of([drawer.from_text(drawer.to_text(orders))])
  expect saved.destination_of(each(one, other)) == :known("older")
  expect saved.dockets == orders.dockets
}
