// The pieces that a player has laid in an order's room.
import json
import ./grid { Square, square_count }
import ./room { Layout, Part, Piece, Tile }

pub type Pieces = Map<Square, Piece>
pub type PieceRefusal = fixture | out_of_stock

pub type Machine {
  pub readonly fixtures: Layout,
  // A part is listed once for each that may be used. Belts never run out.
  pub readonly stock: List<Part>,
  pub readonly pieces: Pieces,
}
  // No piece covers anything that came with the order, and no part is used beyond its stock.
  claim every square, _ in @pieces { @fixtures[square] == :floor }
  claim every part: Part {
    part == :belt
      or @pieces.values().count(piece => piece.part == part) <= @stock.count(other => other == part)
  }
  // Building never changes what the order gave.
  claim every method { @fixtures == old @fixtures and @stock == old @stock }

pub fn Machine.new(fixtures: Layout, stock: [Part]) -> Machine {
  Machine { fixtures, stock, pieces: Map() }
}

// Lays these pieces one by one, and leaves out any that aren't allowed.
pub fn Machine.rebuilt(fixtures: Layout, stock: [Part], pieces: Pieces) -> Machine {
  claim result.fixtures == fixtures and result.stock == stock
  claim if is_allowed(fixtures, stock, pieces) {
    every square: Square { result.pieces.get(square) == pieces.get(square) }
  }

  // Nothing is added or turned, and a piece is lost only to a fixture or for want of stock.
  claim every square, piece in result.pieces { pieces.get(square) == piece }
  claim every square, piece in pieces {
    result.pieces.has(square) or result.has_no_room_for(square, piece)
  }

  var machine = Machine(fixtures, stock)
  for square, piece in pieces {
    // The pieces so far have been laid, and there's stock enough for the rest.
    invariant if is_allowed(fixtures, stock, pieces) {
      every other: Square {
        machine.pieces.get(other) == if _rest.has(other) { none } else { pieces.get(other) }
      }
    }

    invariant every part: Part {
      uses_of(part, machine.pieces) + _rest.entry_list().count(entry => entry.value.part == part)
        <= uses_of(part, pieces)
    }

    _ = machine.place(square, piece)
  }

  machine
}

spec fn uses_of(part: Part, pieces: Pieces) -> Int {
  pieces.values().count(piece => piece.part == part)
}

pub spec fn is_allowed(fixtures: Layout, stock: [Part], pieces: Pieces) -> Bool {
  (every square, _ in pieces { fixtures[square] == :floor }) and every part: Part {
    part == :belt or uses_of(part, pieces) <= stock.count(other => other == part)
  }
}

spec fn Machine.has_no_room_for(self, square: Square, piece: Piece) -> Bool {
  @fixtures[square] != :floor
    or (piece.part != :belt
      and uses_of(piece.part, @pieces) == @stock.count(part => part == piece.part))
}

// How many more of this part can be laid, or none if there's no limit.
pub fn Machine.spare(self, part: Part) -> Int? {
  if part == :belt { return none }
  @stock.count(other => other == part) - @pieces.values().count(piece => piece.part == part)
}

// Lays a piece in place of any that's there, or else says why it can't.
pub fn Machine.place(edit self, square: Square, piece: Piece) -> PieceRefusal? {
  claim if result is none { @pieces.get(square) == piece } else { identical(self, old self) }
  claim every other: Square {
    other == square or @pieces.get(other) == old @pieces.get(other)
  }

  // It's refused only for the reason that it gives.
  claim (result == :fixture) == (@fixtures[square] != :floor)
  claim if result == :out_of_stock {
    piece.part != :belt
      and @pieces.get(square)?.part != piece.part
      and @pieces.values().count(laid => laid.part == piece.part)
        == @stock.count(part => part == piece.part)
  }

  if @fixtures[square] != :floor { return :fixture }
  is_same_part = @pieces.get(square)?.part == piece.part
  if @spare(piece.part) == 0 and not is_same_part { return :out_of_stock }
  @pieces[square] = piece
  none
}

pub fn Machine.remove(edit self, square: Square) -> PieceRefusal? {
  claim every other: Square {
    @pieces.get(other) == if other == square { none } else { old @pieces.get(other) }
  }

  if @fixtures[square] != :floor { return :fixture }

  // This keeps the rest in the order that they were laid, which `rebuilt` goes by.
  @pieces.retain((other, _) => other != square)
  none
}

// The fixtures with the player's pieces among them.
pub fn Machine.tiles(self) -> Layout {
  claim every square in 0..square_count { result[square] == @tile_at(square) }

  var tiles = @fixtures
  for square in 0..square_count {
    if @pieces.get(square) is some(piece) { tiles[square] = :piece(piece) }
  }

  tiles
}

pub spec fn Machine.tile_at(self, square: Square) -> Tile {
  if @pieces.get(square) is some(piece) { :piece(piece) } else { @fixtures[square] }
}

// Reads saved pieces one by one, so that one which makes no sense doesn't spoil the rest.
pub fn readable_pieces(pairs: json.Items) -> Pieces {
  var pieces = Pieces()
  for pair in copy pairs {
    (square, piece) = pair.decode<(Square, Piece)>() catch _ { continue }
    pieces[square] = piece
  }

  pieces
}
