// The pieces that a player has laid in a level's room.
import ./grid { Square, square_count }
import ./room { Part, Piece, Room, Tile }

pub type Refusal = fixture | out_of_stock

pub type Machine {
  pub readonly fixtures: Room,
  // A part is listed once for each that may be used. Belts never run out.
  pub readonly stock: List<Part>,
  pub readonly pieces: Map<Square, Piece>,
}
  // No piece covers anything that came with the level, and no part is used beyond its stock.
  claim every square, _ in @pieces { @fixtures.tiles[square] == :floor }
  claim every part: Part {
    part == :belt
      or @pieces.values().count(piece => piece.part == part) <= @stock.count(other => other == part)
  }
  // Building never changes what the level gave.
  claim every method { @fixtures == old @fixtures and @stock == old @stock }

pub fn Machine.new(fixtures: Room, stock: [Part]) -> Machine {
  Machine { fixtures, stock, pieces: Map() }
}

// How many more of this part can be laid, or none if there's no limit.
pub fn Machine.spare(self, part: Part) -> Int? {
  if part == :belt { return none }
  @stock.count(other => other == part) - @pieces.values().count(piece => piece.part == part)
}

// Lays a piece in place of any that's there, or else says why it can't.
pub fn Machine.place(edit self, square: Square, piece: Piece) -> Refusal? {
  claim if result is none { @pieces.get(square) == piece } else { identical(self, old self) }
  claim every other: Square {
    other == square or @pieces.get(other) == old @pieces.get(other)
  }

  // It's refused only for the reason that it gives.
  claim (result == :fixture) == (@fixtures.tiles[square] != :floor)
  claim if result == :out_of_stock {
    piece.part != :belt
      and @pieces.get(square)?.part != piece.part
      and @pieces.values().count(laid => laid.part == piece.part)
        == @stock.count(part => part == piece.part)
  }

  if @fixtures.tiles[square] != :floor { return :fixture }
  is_same_part = @pieces.get(square)?.part == piece.part
  if @spare(piece.part) == 0 and not is_same_part { return :out_of_stock }
  @pieces[square] = piece
  none
}

pub fn Machine.remove(edit self, square: Square) -> Refusal? {
  claim every other: Square {
    @pieces.get(other) == if other == square { none } else { old @pieces.get(other) }
  }

  if @fixtures.tiles[square] != :floor { return :fixture }
  _ = @pieces.swap_remove(square)
  none
}

// The room with the player's pieces in it.
pub fn Machine.room(self) -> Room {
  claim every square in 0..square_count { result.tiles[square] == @tile_at(square) }

  var room = @fixtures
  for square in 0..square_count {
    if @pieces.get(square) is some(piece) { room.install(square, piece) }
  }

  room
}

spec fn Machine.tile_at(self, square: Square) -> Tile {
  if @pieces.get(square) is some(piece) { :piece(piece) } else { @fixtures.tiles[square] }
}
