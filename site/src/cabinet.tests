import ./early_bird { five_belts }
import ./samples
import ./wording { Wording }

fn three_orders() -> Cabinet {
  var cabinet = Cabinet()
  for id in ["first", "second", "third"] { cabinet.add(id, early_bird.solved()) }
  cabinet
}

fn with_second_damaged(from: Str, to: Str) -> Cabinet? {
  text = to_text(three_orders())
  lines = text.lines()
  expect lines[1].contains(from)
  from_text("{lines[0]}\n{lines[1].replace(from, to)}\n{lines[2]}")
}

test "orders read back as they were written, finished or not" (wording: Wording, seed: u32) {
  (draft, pieces) = samples.written(seed)
  var cabinet = three_orders()
  cabinet.add("drawn", Docket.written(Wording { ..wording, hint: "two\nlines\r\n" }, draft))
  cabinet.change("drawn", it => it.keep(pieces))
  id = cabinet.receive("received", early_bird.parcel())
  cabinet.change(id, it => it.credit(five_belts()))
  expect from_text(to_text(cabinet)) == cabinet
}

test "an empty cabinet reads back with nothing left out" {
  expect from_text(to_text(Cabinet())) == Cabinet()
}

test "an order that's torn or breaks a limit is left out and counted, and the rest are kept" {
  (from, to) = each(("]", ""), ("slot", "shredder"), ("Early Bird", ""), (`"tick":5`, `"tick":17`))
  cabinet = try with_second_damaged(from, to)
  expect cabinet.unreadable == 1 and cabinet.dockets.keys() == ["first", "third"]
  expect cabinet.dockets.all((_, docket) => docket == early_bird.solved())
}

test "a piece or a par that can't be read doesn't cost the order" {
  cabinet = try with_second_damaged("[22,", "[45,")
  docket = cabinet.dockets["second"]
  expect docket.pieces.keys() == [19, 20] and docket.par() is none
}

test "an order is received once, beside its author's own, and again if its par differs" {
  var cabinet = three_orders()
  expect cabinet.receive("new", early_bird.parcel()) == "new"
  expect cabinet.receive("newer", early_bird.parcel()) == "new"
  expect cabinet.receive("newer", Parcel { ..early_bird.parcel(), solution: five_belts() })
    == "newer"
  cabinet.delete("first")
  expect cabinet.dockets.keys() == ["second", "third", "new", "newer"]
}
