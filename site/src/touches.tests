import ./early_bird
import ./helpers { at, plain, red }
import ./room { Piece }
import ./wishes { Wishes }

const bolted_belt = Tile.piece(Piece { part: :belt, facing: :east })

// Early Bird, with a spare of everything that could be changed.
fn furnished() -> Draft {
  var draft = early_bird.draft()
  draft.put(0, :crate)
  draft.put(1, bolted_belt)
  draft.put(2, :tray(:b))
  draft.set_stock(:copier, 2)
  draft.set_stock(:trip_flap, 1)
  draft.switch_stamp(:blue, true)
  draft.mailbags.push(Mailbag {
    post: [],
    wishes: Wishes { b: Wish { letter: plain, by_tick: 6 } },
  })

  draft
}

test "more stock, crates and later deadlines touch an order up, alone or together" {
  var draft = furnished()
  if each(false, true) { draft.set_stock(:copier, 3) }
  if each(false, true) { draft.set_stock(:stamper(:red), 4) }
  if each(false, true) { draft.put(44, :crate) }
  if each(false, true) { draft.put(0, :floor) }
  if each(false, true) {
    draft.mailbags[0].wishes.a = Wish { letter: plain, by_tick: 3 }
  }

  if each(false, true) {
    draft.mailbags[1].wishes.b = Wish { letter: plain, by_tick: 16 }
  }

  expect is_touched_up(furnished(), draft)
}

test "no other change does, even if it looks harmless or comes with one that would" {
  var draft = furnished()
  if each(false, true) { draft.set_stock(:flap(:red), 4) }
  match each(0..=16) {
    0 => draft.set_stock(:copier, 1)
    1 => draft.put(44, bolted_belt)
    2 => draft.put(0, bolted_belt)
    3 => draft.put(1, bolted_belt.turned_to(:south))
    4 => draft.put(each(1, 2), each(Tile.floor, Tile.crate))
    5 => draft.put(44, :tray(:b))
    6 => draft.switch_stamp(:red, true)
    7 => draft.switch_stamp(:blue, false)
    8 => draft.mailbags[0].post[0].tick = 6
    9 => draft.mailbags[0].post[0].letter = red
    10 => draft.mailbags[1].post.push(at(16, plain))
    11 => draft.mailbags[0].wishes.a = Wish { letter: red, by_tick: 3 }
    12 => draft.mailbags[0].wishes.a = none
    13 => draft.mailbags[0].wishes.b = Wish { letter: plain, by_tick: 16 }
    14 => draft.mailbags[1].wishes.b = Wish { letter: plain, by_tick: 5 }
    15 => draft.mailbags.truncate(1)
    else => draft.mailbags.swap(0, 1)
  }

  expect not is_touched_up(furnished(), draft)
}
