import ./early_bird
import ./helpers { layout_with }

fn empty() -> Machine {
  Machine(layout_with("P> .. .. .. C>"), [:stamper(:red), :flap(:red)])
}

fn drag(edit machine: Machine, tool: Tool, squares: [Square]) {
  var stroke = Stroke(tool, squares[0])
  for square in squares { stroke.extend_to(square) }
  expect stroke.apply(edit machine) is none
}

test "a drag lays belts on the squares that it skipped, and leaves fixtures alone" {
  var machine = empty()
  drag(edit machine, :lay(:belt), [0, 5])
  expect machine.tiles() == layout_with("P> -> -> -> C> ->")
}

test "going back along a drag takes its belts up again" {
  var machine = empty()
  drag(edit machine, :lay(:belt), [1, 3, 1])
  expect machine == empty()
  drag(edit machine, :lay(:belt), [1, 3, 2, 11])
  expect machine.tiles() == layout_with("P> -> -v .. C> .. .. .. .. .. .. -v")
}

test "a drag turns a stamper, but not a flap or the belt that it ends on" {
  var machine = empty()
  drag(edit machine, :lay(:stamper(:red)), [1, 10])
  drag(edit machine, :lay(:flap(:red)), [2, 11])
  _ = machine.place(3, Piece { part: :belt, facing: :north })
  drag(edit machine, :lay(:belt), [0, 3])
  expect machine.tiles() == layout_with("P> R> rv -^ C>")
}

test "a click lays a flap across the flow, and another turns it" {
  var machine = empty()
  drag(edit machine, :lay(:flap(:red)), [1])
  expect machine.tiles() == layout_with("P> rv .. .. C>")
  drag(edit machine, :lay(each(Part.belt, Part.flap(:red))), [1])
  expect machine.tiles() == layout_with("P> r< .. .. C>")
}

test "the eraser takes up all that it passes over" {
  var machine = empty()
  drag(edit machine, :lay(:belt), [0, 5])
  drag(edit machine, :eraser, [2, 5])
  expect machine.tiles() == layout_with("P> -> .. .. C>")
}

test "a stamper that's dragged round a ring, back to where it began, isn't laid" {
  var machine = empty()
  drag(edit machine, :lay(:stamper(:red)), [1, 2, 11, 10, 1])
  expect machine.pieces.get(1) is none
}

fn distance(from: Square, to: Square) -> Int {
  (from % 9 - to % 9).abs() + (from / 9 - to / 9).abs()
}

test "however a stamper's drag wanders, it faces the pointer or isn't laid" (moves: [Direction]) {
  start = 22
  var stroke = Stroke(:lay(:stamper(:red)), start)
  for move in moves {
    stroke.extend_to(grid.neighbor(stroke.end(), move) else start)
    var machine = empty()
    expect stroke.apply(edit machine) is none
    if machine.pieces.get(start) is some(piece) {
      ahead = try grid.neighbor(start, piece.facing)
      expect distance(ahead, stroke.end()) < distance(start, stroke.end())
    } else {
      expect stroke.end() == start
    }
  }
}

// What's on Early Bird's middle row, from A3 to G3, after one stroke.
fn furnished(tool: Tool, squares: [Square]) -> List<Tile> {
  var draft = early_bird.draft(), stroke = Stroke(tool, squares[0])
  for square in squares { stroke.extend_to(square) }
  stroke.furnish(edit draft)
  draft.layout[18..25]
}

fn row(top: Str) -> List<Tile> { layout_with(top)[..7] }

test "an author's tap moves the chute or turns it, and a drag aims it" {
  expect furnished(:furnish(:chute(:north)), [19]) == row("P> C> .. .. .. TA")
  expect furnished(:furnish(:chute(:north)), [21]) == row("P> .. .. Cv .. TA")
  expect furnished(:furnish(:chute(:east)), [20, 11]) == row("P> .. C^ .. .. TA")
}

test "an author's drag of crates or belts spares the fixtures, and the eraser's doesn't" {
  expect furnished(:furnish(:crate), [18, 24]) == row("P> ## ## C> ## TA ##")
  expect furnished(bolting(:belt), [23, 18]) == row("P> -< -< C> -< TA")
  expect furnished(:furnish(:floor), [22, 24]) == row("P> .. .. C>")
  expect furnished(:furnish(:tray(:a)), [23, 19]) == row("P> TA .. C>")
}
