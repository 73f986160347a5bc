// What can stand on a square, and the room that those things make up.
import json { Json }
import ./grid { Direction, Square, square_count }
import ./letter { Stamp }

pub type Part = belt | stamper(Stamp) | flap(Stamp) | trip_flap | copier
pub Part is Json

pub data Piece is Json { part: Part, facing: Direction }

pub const every_part: List<Part> = [
  :belt, :stamper(:reply), :stamper(:red), :stamper(:blue),
  :flap(:reply), :flap(:red), :flap(:blue), :trip_flap, :copier,
]

pub table Tray | label: Str {
  a            | "A"
  b            | "B"
}

// The post comes in through the slot. Letters leave the slot and the chute the way that they face.
pub type Tile = floor | crate | slot(Direction) | chute(Direction) | tray(Tray) | piece(Piece)

// What's on each square. Unlike a Room, it may lack a slot or a chute.
pub type Layout = [Tile; square_count]

pub type Room { pub readonly tiles: Layout, pub readonly chute: Square, pub readonly slot: Square }
  // A room has exactly one chute.
  claim every square in 0..square_count { (@tiles[square] is :chute(_)) == (square == @chute) }
  claim @tiles[@slot] is :slot(_)
  // The chute faces a square that a letter can go to, so whatever emerges can get out.
  claim @tiles[@chute] is :chute(facing)
    and grid.neighbor(@chute, facing) is some(ahead)
    and @tiles[ahead] is :floor | :tray(_) | :piece(_)

// This is none unless the tiles have a slot and exactly one chute, which has a way out.
pub fn Room.from_tiles(tiles: Layout) -> Room? {
  claim if result is some(room) { room.tiles == tiles }
  claim (result is not none)
    == ((any square: Square { tiles[square] is :slot(_) }) and any square: Square {
      has_way_out(tiles, square)
        and every other: Square { other == square or tiles[other] is not :chute(_) }
    })

  chute = try tiles.find_where(tile => tile is :chute(_))
  slot = try tiles.find_where(tile => tile is :slot(_))
  if tiles.find_last_where(tile => tile is :chute(_)) != chute { return none }
  if not has_way_out(tiles, chute) { return none }
  Room { tiles, chute, slot }
}

// Whether there's a chute on this square, which faces one that a letter can go to.
pub fn has_way_out(tiles: Layout, chute: Square) -> Bool {
  tiles[chute] is :chute(facing)
    and grid.neighbor(chute, facing) is some(ahead)
    and tiles[ahead] is :floor | :tray(_) | :piece(_)
}

// A piece only ever goes on bare floor.
pub fn Room.install(edit self, square: Square, piece: Piece) {
  require @tiles[square] == :floor

  @tiles[square] = :piece(piece)
}

pub fn Part.title(self) -> Text {
  match self {
    :belt => "belt"
    :stamper(stamp) => "{stamp.name} stamper"
    :flap(stamp) => "{stamp.name} flap"
    :trip_flap => "trip flap"
    :copier => "copier"
  }
}

pub fn Tile.facing(self) -> Direction? {
  match self {
    :slot(facing) | :chute(facing) => facing
    :piece(piece) => piece.facing
    :floor | :crate | :tray(_) => none
  }
}

pub fn Tile.turned_to(self, facing: Direction) -> Tile {
  match self {
    :slot(_) => :slot(facing)
    :chute(_) => :chute(facing)
    :piece(piece) => :piece(Piece { ..piece, facing })
    :floor | :crate | :tray(_) => self
  }
}

pub fn Tile.describe(self) -> Text {
  match self {
    :floor => "bare floor"
    :crate => "crate"
    :slot(facing) => "post slot facing {facing.name}"
    :chute(facing) => "chute facing {facing.name}"
    :tray(tray) => "tray {tray.label}"
    :piece(piece) => "{piece.part.title()} facing {piece.facing.name}"
  }
}
