import ./early_bird { five_belts }
import ./samples
import ./wording { Wording }

pub fn three_orders() -> Drawer {
  var drawer = Drawer()
  for id in ["first", "second", "third"] { drawer.add(id, early_bird.solved()) }
  drawer
}

fn with_second_damaged(from: Str, to: Str) -> Drawer {
  text = to_text(three_orders())
  lines = text.lines()
  expect lines[1].contains(from)
  from_text("{lines[0]}\n{lines[1].replace(from, to)}\n{lines[2]}")
}

test "orders read back as they were written, finished or not" (wording: Wording, seed: u32) {
  (draft, pieces) = samples.written(seed)
  var drawer = three_orders()
  drawer.add("drawn", Docket.written(Wording { ..wording, hint: "two\nlines\r\n" }, draft))
  drawer.change("drawn", it => it.keep(pieces))
  drawer.add("received", Docket.received(early_bird.parcel()))
  drawer.change("received", it => it.credit(five_belts()))
  expect from_text(to_text(drawer)) == drawer
}

test "an empty drawer reads back with nothing left out" {
  expect from_text(to_text(Drawer())) == Drawer()
}

test "an order that's torn or breaks a limit is left out and counted, and the rest are kept" {
  (from, to) = each(("]", ""), ("slot", "shredder"), ("Early Bird", ""), (`"tick":5`, `"tick":17`))
  drawer = with_second_damaged(from, to)
  expect drawer.unreadable == 1 and drawer.dockets.keys() == ["first", "third"]
  expect drawer.dockets.all((_, docket) => docket == early_bird.solved())
}

test "a piece or a par that can't be read doesn't cost the order" {
  drawer = with_second_damaged("[22,", "[45,")
  docket = drawer.dockets["second"]
  expect docket.pieces.keys() == [19, 20] and docket.par() is none
}
