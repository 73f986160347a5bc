import ./helpers { layout_with }

const belt = Piece { part: :belt, facing: :east }
const copier = Piece { part: :copier, facing: :south }

fn empty() -> Machine { Machine(layout_with("P> .. .. C> ->"), [:copier]) }

test "pieces go on bare floor, and the fixtures stay put" {
  var machine = empty()
  expect machine.place(1, belt) is none
  expect machine.place(each(0, 3, 4), copier) == :fixture
  expect machine.remove(4) == :fixture
  expect machine.tiles() == layout_with("P> -> .. C> ->")
}

test "the last of a part can be turned, and comes back to stock when it's covered" {
  var machine = empty()
  expect machine.place(1, copier) is none
  expect machine.place(2, copier) == :out_of_stock
  expect machine.place(1, Piece { ..copier, facing: :west }) is none
  expect machine.place(1, belt) is none
  expect machine.spare(:copier) == 1
}

test "a part that the order doesn't stock is refused" {
  var machine = empty()
  expect machine.place(1, Piece { part: :stamper(:red), facing: :east }) == :out_of_stock
}

test "a rebuilt machine loses the pieces that are covered, and the last laid beyond the stock" {
  var machine = Machine(layout_with("P> .. .. C> ->"), List.filled(4, Part.copier))
  _ = machine.place(9, belt)
  for square in [1, 20, 10, 15] { _ = machine.place(square, copier) }
  _ = machine.remove(9)
  fixtures = layout_with("P> ## .. C> ->")
  expect Machine.rebuilt(fixtures, [:copier, :copier], machine.pieces).pieces.keys() == [20, 10]
}
