import ./early_bird { five_belts, three_belts }
import ./grid { Square }
import ./helpers { at, layout_with, plain, red }
import ./link
import ./room { Part, Piece }
import ./samples
import ./wishes { Wish, Wishes }

test "par is the fewest pieces that have solved it, and outlasts the machine and the title" {
  var docket = Docket.written(Wording { title: "Early Bird" }, early_bird.draft())
  var pars = List<Int?>()
  for pieces in [Pieces(), five_belts(), three_belts(), five_belts()] {
    docket.credit(pieces)
    pars.push(docket.par())
  }

  expect pars == [none, 5, 3, 3]
  docket.keep(Pieces())
  docket.reword(Wording { title: "Worm" })
  expect docket.best() == 3 and docket.parcel()?.solution == three_belts()
}

test "any change but a finishing touch withdraws the par, even if the machine would still do" {
  var docket = early_bird.solved(), draft = early_bird.draft()
  match each(0..4) {
    0 => draft.put(0, :tray(:b))
    1 => draft.put(0, :piece(Piece { part: :belt, facing: :east }))
    2 => draft.switch_stamp(:blue, true)
    else => draft.mailbags[0].post[0].tick = 4
  }

  docket.revise(draft)
  docket.revise(early_bird.draft())
  expect docket.best() is none and docket.parcel() is none and docket.pieces == three_belts()
}

test "a finishing touch keeps the par and its machine, whatever machine is in the room" {
  var docket = early_bird.solved(), draft = early_bird.draft()
  docket.keep(each(Pieces(), three_belts(), five_belts()))
  match each(0..4) {
    0 => draft.put(11, :crate)
    1 => draft.set_stock(:copier, 1)
    2 => draft.set_stock(:stamper(:red), 1)
    else => draft.mailbags[0].wishes.a = Wish { letter: plain, by_tick: 3 }
  }

  docket.revise(draft)
  expect docket.best() == 3 and docket.parcel() == Parcel { ..early_bird.parcel(), draft }
}

type Touch = stock(Part) | crate(Square) | clear(Square) | delay

fn touch_up(edit draft: Draft, touch: Touch) {
  match touch {
    :stock(part) => if part != :belt { draft.set_stock(part, min(draft.stock_of(part) + 1, 4)) }
    :crate(square) => if draft.layout[square] == :floor { draft.put(square, :crate) }
    :clear(square) => if draft.layout[square] == :crate { draft.put(square, :floor) }
    :delay => if draft.mailbags[0].wishes.a is some(wish) and wish.by_tick < 16 {
      draft.mailbags[0].wishes.a = Wish { ..wish, by_tick: wish.by_tick + 1 }
    }
  }
}

test "Early Bird keeps its par through any touches, until a crate is on its belts" (
  touches: List<Touch>,
) {
  var docket = early_bird.solved(), draft = early_bird.draft(), par: Int? = 3
  for touch in touches {
    touch_up(edit draft, touch)
    docket.revise(draft)
    if touch is :crate(19 | 20 | 22) { par = none }
    expect docket.par() == par and docket.best() == par
  }
}

test "after a touch to any order, its link opens as it now stands" (seed: u32, touch: Touch) {
  (written, pieces) = samples.written(seed)
  var docket = Docket.written(Wording { title: "Drawn" }, written), draft = written
  solution = draft.machine_of(pieces).pieces
  docket.credit(solution)
  had_par = docket.par() is not none
  touch_up(edit draft, touch)
  docket.revise(draft)
  if docket.parcel() is some(parcel) {
    expect had_par
    expect link.read(link.write(parcel)) == Parcel { wording: docket.wording, draft, solution }
  } else if had_par {
    // Only a crate or a new stamp can defeat a machine.
    expect draft.layout != written.layout or draft.stamps() != written.stamps()
  }
}

// The order as its author has it, once they've solved it with these of the three belts.
fn solved_with(draft: Draft, squares: [Int]) -> Docket {
  var docket = Docket.written(Wording { title: "Touchy" }, draft), pieces = three_belts()
  pieces.retain((square, _) => squares.has(square))
  docket.credit(pieces)
  expect docket.par() == squares.size
  docket
}

test "a crate that blocks the chute withdraws the par, though the machine had no piece there" {
  var draft = early_bird.draft()
  draft.mailbags[0].wishes = Wishes {}
  var docket = solved_with(draft, [])
  draft.put(22, :crate)
  docket.revise(draft)
  expect docket.par() is none
}

test "putting down or clearing a crate withdraws the par, if that changes what's delivered" {
  // The red letter is dropped on B2. With a crate there, it stays and holds up the plain one.
  var draft = early_bird.draft()
  draft.put(19, :piece(Piece { part: :flap(:red), facing: :north }))
  draft.mailbags[0].post.push(at(0, red))
  has_crate = each(false, true)
  if has_crate {
    draft.put(10, :crate)
    draft.mailbags[0].wishes = Wishes {}
  }

  var docket = solved_with(draft, [20, 22])
  draft.put(10, if has_crate { :floor } else { :crate })
  docket.revise(draft)
  expect docket.par() is none
}

test "a first stamper withdraws the par, if its stamp lets a history fit that fails the order" {
  // A red letter that emerges goes round and back in.
  var draft = early_bird.draft()
  draft.layout = layout_with("""
    .. .. .. .. .. .. .. .. ..
    .. .. .. -v -< .. .. .. ..
    P> .. .. C> r^ TA
    """)
  var docket = solved_with(draft, [19, 20])
  draft.set_stock(:stamper(:blue), 1)
  docket.revise(draft)
  expect docket.par() == 2
  draft.set_stock(:stamper(:red), 1)
  docket.revise(draft)
  expect docket.par() is none
}

test "setting something to what it already is isn't a change" {
  var docket = early_bird.solved(), draft = early_bird.draft()
  draft.put(23, :tray(:a))
  draft.set_stock(:copier, 0)
  draft.switch_stamp(:blue, false)
  docket.revise(draft)
  expect docket.par() == 3
}

test "a piece that isn't allowed spoils a solution, even if the rest would do" {
  var pieces = three_belts()
  pieces[each(0, 18)] = Piece { part: :copier, facing: :east }
  expect not solves(early_bird.draft(), pieces)
}

test "a received order keeps the par that it came with, even when that's beaten" {
  parcel = Parcel { ..early_bird.parcel(), solution: five_belts() }
  var docket = Docket.received(parcel)
  docket.credit(three_belts())
  expect docket.best() == 3 and docket.par() == 5 and docket.parcel() == parcel
}
