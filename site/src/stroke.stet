// What a click or a drag does to a machine, or to the floor of an order that's being written.
import ./capitals { capitalized }
import ./draft { Draft, are_alike, is_unique }
import ./grid { Direction, Square }
import ./lanes { can_be_crossed, is_fed }
import ./machine { Machine, PieceRefusal }
import ./room { Part, Piece, Tile }

// Only an author furnishes, and their eraser is the tool that puts down bare floor.
pub type Tool = lay(Part) | eraser | furnish(Tile)

pub fn bolting(part: Part) -> Tool { :furnish(:piece(Piece { part, facing: :east })) }

pub fn Tool.title(self) -> Text {
  match self {
    :lay(part) => capitalized(part.title())
    :eraser | :furnish(:floor) => "Eraser"
    :furnish(:crate) => "Crate"
    :furnish(:slot(_)) => "Slot"
    :furnish(:chute(_)) => "Chute"
    :furnish(:tray(tray)) => "Tray {tray.label}"
    :furnish(:piece(piece)) => "Bolted {piece.part.title()}"
  }
}

data Step { from: Square, heading: Direction, to: Square }

pub type Stroke { tool: Tool, start: Square, steps: List<Step> = [], has_moved: Bool = false }

pub fn Stroke.new(tool: Tool, start: Square) -> Stroke { Stroke { tool, start } }

pub fn Stroke.end(self) -> Square { @steps.last()?.to else @start }

// A quick pointer skips squares, so this fills them in. Going back along the stroke shortens it.
pub fn Stroke.extend_to(edit self, target: Square) {
  while @end() != target {
    from = @end()
    heading = toward(from, target)
    to = grid.neighbor(from, heading) else panic("there's a wall between two squares")
    @has_moved = true
    if @steps.last()?.from == to {
      _ = @steps.pop()
    } else {
      @steps.push(Step { from, heading, to })
    }
  }
}

fn toward(from: Square, to: Square) -> Direction {
  across = grid.column_of(to) - grid.column_of(from)
  down = grid.row_of(to) - grid.row_of(from)
  if across.abs() >= down.abs() {
    return if across > 0 { :east } else { :west }
  }

  if down > 0 { :south } else { :north }
}

// Belts and the eraser can be dragged over fixtures, so those drags are never refused.
pub fn Stroke.apply(self, edit machine: Machine) -> PieceRefusal? {
  if not @has_moved { return tap(edit machine, @tool, @start) }
  if @steps.is_empty() { return none }
  match @tool {
    :lay(:belt) => lay_belts(edit machine, @steps)
    :lay(_) if @end() == @start => {}
    :lay(part) => return machine.place(@start, Piece { part, facing: toward(@start, @end()) })
    :furnish(_) => {}
    :eraser => {
      _ = machine.remove(@start)
      for step in @steps { _ = machine.remove(step.to) }
    }
  }

  none
}

fn tap(edit machine: Machine, tool: Tool, square: Square) -> PieceRefusal? {
  if tool == :eraser { return machine.remove(square) }
  :lay(part) = tool else return none
  piece = match machine.pieces.get(square) {
    some(there) if part == :belt or part == there.part => Piece {
      ..there,
      facing: grid.clockwise(there.facing),
    }
    else => fitted(machine, square, part)
  }

  machine.place(square, piece)
}

// A new piece goes with the flow, but one that forks has to point off to the side to be of use.
fn fitted(machine: Machine, square: Square, part: Part) -> Piece {
  tiles = machine.tiles()
  flow = Direction.all.first_where(heading => is_fed(tiles, square, heading)) else :east
  piece = Piece { part, facing: machine.pieces.get(square)?.facing else flow }
  is_useless = can_be_crossed(piece) and piece.facing == flow
  if is_useless { Piece { part, facing: grid.clockwise(flow) } } else { piece }
}

// Belts and stampers turn to follow the drag. Forks keep their aim, and so does the piece that the
// drag ends on, which lets one line join another.
fn lay_belts(edit machine: Machine, steps: [Step]) {
  for step in steps {
    piece = Piece { part: machine.pieces.get(step.from)?.part else :belt, facing: step.heading }
    if not can_be_crossed(piece) { _ = machine.place(step.from, piece) }
    if not machine.pieces.has(step.to) {
      _ = machine.place(step.to, Piece { ..piece, part: :belt })
    }
  }
}

// An author's stroke, which works much as a player's does.
pub fn Stroke.furnish(self, edit draft: Draft) {
  :furnish(tile) = @tool else return
  if not @has_moved { return draft.put(@start, tapped(draft, tile, @start)) }
  if @steps.is_empty() { return }
  squares = [@start] + @steps.map(step => step.to)
  match tile {
    :floor => for square in squares { draft.put(square, tile) }
    :crate => for square in squares {
      if draft.layout[square] == :floor { draft.put(square, tile) }
    }
    :tray(_) => draft.put(@end(), tile)
    :piece(piece) if piece.part == :belt => for step in @steps {
      belt = tile.turned_to(step.heading)
      there = draft.layout[step.from]
      if there == :floor or are_alike(there, belt) { draft.put(step.from, belt) }
      if draft.layout[step.to] == :floor { draft.put(step.to, belt) }
    }
    else => if @end() != @start { draft.put(@start, tile.turned_to(toward(@start, @end()))) }
  }
}

// A tap turns the same thing if it's there already. A slot or a chute that moves keeps its aim.
fn tapped(draft: Draft, tile: Tile, square: Square) -> Tile {
  there = draft.layout[square]
  if are_alike(there, tile) and there.facing() is some(facing) {
    return there.turned_to(grid.clockwise(facing))
  }

  draft.layout.first_where(other => is_unique(other) and are_alike(other, tile)) else tile
}
