import random
import ./early_bird { five_belts }
import ./helpers { at, plain }
import ./letter { Stamp }
import ./samples
import ./wishes { Wish }
import ./wording { Wording }

fn three_orders() -> Cabinet {
  var cabinet = Cabinet()
  for id in ["first", "second", "third"] { cabinet.add(id, early_bird.solved()) }
  cabinet
}

fn with_second_damaged(from: Str, to: Str) -> Cabinet {
  text = to_text(three_orders())
  lines = text.lines()
  expect lines[1].contains(from)
  from_text("{lines[0]}\n{lines[1].replace(from, to)}\n{lines[2]}")
}

test "orders read back as they were written, finished or not" (wording: Wording, seed: u32) {
  (draft, pieces) = samples.written(seed)
  var cabinet = three_orders()
  cabinet.add("drawn", Docket.written(Wording { ..wording, hint: "two\nlines\r\n" }, draft))
  cabinet.change("drawn", it => it.keep(pieces))
  id = cabinet.receive("received", early_bird.parcel())
  cabinet.change(id, it => it.credit(five_belts()))
  expect from_text(to_text(cabinet)) == cabinet
}

test "an empty cabinet reads back with nothing left out" {
  expect from_text(to_text(Cabinet())) == Cabinet()
}

test "an order that's torn or breaks a limit is left out and counted, and the rest are kept" {
  (from, to) = each(("]", ""), ("slot", "shredder"), ("Early Bird", ""), (`"tick":5`, `"tick":17`))
  cabinet = with_second_damaged(from, to)
  expect cabinet.unreadable == 1 and cabinet.dockets.keys() == ["first", "third"]
  expect cabinet.dockets.all((_, docket) => docket == early_bird.solved())
}

test "a piece or a par that can't be read doesn't cost the order" {
  cabinet = with_second_damaged("[22,", "[45,")
  docket = cabinet.dockets["second"]
  expect docket.pieces.keys() == [19, 20] and docket.par() is none
}

test "an order is received once, beside its author's own, and again if its par differs" {
  var cabinet = three_orders()
  expect cabinet.receive("new", early_bird.parcel()) == "new"
  expect cabinet.receive("newer", early_bird.parcel()) == "new"
  expect cabinet.receive("newer", Parcel { ..early_bird.parcel(), solution: five_belts() })
    == "newer"
  cabinet.delete("first")
  expect cabinet.dockets.keys() == ["second", "third", "new", "newer"]
}

fn drawn(seed: u32) -> Parcel {
  Parcel { ..early_bird.parcel(), draft: samples.written(seed).0 }
}

test "an order that was entered in another way goes to the one that's there" (seed: u32) {
  var rng = random.new(seed), again = drawn(seed), cabinet = Cabinet()
  _ = cabinet.receive("first", again)
  rng.shuffle(edit again.draft.stock)
  again.draft.set_stock(:belt, rng.below(5))
  for index in 0..again.draft.mailbags.size { rng.shuffle(edit again.draft.mailbags[index].post) }
  for stamp in Stamp.all {
    if again.draft.needs(stamp) { again.draft.switch_stamp(stamp, rng.below(2) == 0) }
  }

  rng.shuffle(edit again.draft.chosen_stamps)
  again.solution = Map.of(five_belts().keys()[..3], square => (square, five_belts()[square]))
  before = cabinet
  expect cabinet.receive("second", again) == "first" and cabinet == before
}

test "any difference that a player could find makes another order" {
  var first = early_bird.parcel(), cabinet = Cabinet()
  first.draft.mailbags.push(first.draft.mailbags[0])
  first.draft.mailbags[1].post.push(at(16, plain))
  var second = copy first
  match each(0..=12) {
    0 => second.wording.title = "Early bird"
    1 => second.wording.story = "Once"
    2 => second.wording.hint = "Belts"
    3 => second.draft.put(0, :crate)
    4 => second.draft.put(18, :slot(:north))
    5 => second.draft.set_stock(:copier, 1)
    6 => second.draft.switch_stamp(:blue, true)
    7 => second.draft.mailbags[1].post[1].tick = 15
    8 => second.draft.mailbags[0].wishes.a = Wish { letter: plain, by_tick: 3 }
    9 => second.draft.mailbags[1].wishes.b = Wish { letter: plain, by_tick: 2 }
    10 => second.draft.mailbags.reverse()
    11 => second.draft.mailbags.truncate(1)
    else => second.solution = five_belts()
  }

  expect cabinet.receive("first", first) == "first"
  expect cabinet.receive("second", second) == "second"
}

test "doubles that were saved both stay, and either link goes to the older" {
  var one = early_bird.parcel(), other = early_bird.parcel(), cabinet = Cabinet()
  one.draft.stock = [:copier, :trip_flap]
  other.draft.stock = [:trip_flap, :copier]
  cabinet.add("older", Docket.received(one))
  cabinet.add("newer", Docket.received(other))
  var saved = from_text(to_text(cabinet))
  expect saved.receive("new", each(one, other)) == "older" and saved == cabinet
}
