import ./early_bird { five_belts, three_belts }
import ./room { Piece }

test "par is the fewest pieces that have solved it, and outlasts the machine and the title" {
  var docket = Docket.written(Wording { title: "Early Bird" }, early_bird.draft())
  var pars = List<Int?>()
  for pieces in [Pieces(), five_belts(), three_belts(), five_belts()] {
    docket.credit(pieces)
    pars.push(docket.par())
  }

  expect pars == [none, 5, 3, 3]
  docket.keep(Pieces())
  docket.reword(Wording { title: "Worm" })
  expect docket.best() == 3 and docket.parcel()?.solution == three_belts()
}

test "each kind of change withdraws the par, even one that the machine would still solve" {
  var docket = early_bird.solved(), draft = early_bird.draft()
  match each(0..4) {
    0 => draft.put(0, :crate)
    1 => draft.set_stock(:copier, 1)
    2 => draft.switch_stamp(:blue, true)
    else => draft.mailbags[0].post[0].tick = 4
  }

  docket.revise(draft)
  docket.revise(early_bird.draft())
  expect docket.best() is none and docket.parcel() is none and docket.pieces == three_belts()
}

test "setting something to what it already is isn't a change" {
  var docket = early_bird.solved(), draft = early_bird.draft()
  draft.put(23, :tray(:a))
  draft.set_stock(:copier, 0)
  draft.switch_stamp(:blue, false)
  docket.revise(draft)
  expect docket.par() == 3
}

test "a piece that isn't allowed spoils a solution, even if the rest would do" {
  var pieces = three_belts()
  pieces[each(0, 18)] = Piece { part: :copier, facing: :east }
  expect not solves(early_bird.draft(), pieces)
}

test "a received order keeps the par that it came with, even when that's beaten" {
  parcel = Parcel { ..early_bird.parcel(), solution: five_belts() }
  var docket = Docket.received(parcel)
  docket.credit(three_belts())
  expect docket.best() == 3 and docket.par() == 5 and docket.parcel() == parcel
}
