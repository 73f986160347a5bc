// Reads the floor plans that the levels and the tests are written in. Each square is two
// characters.
//
//     ..  bare floor    P>  post slot    ->  belt         R> B> Y>  red, blue and reply stampers
//     ##  crate         C>  chute        t>  trip flap    r> b> y>  red, blue and reply flaps
//     TA  tray A        TB  tray B       c>  copier
//
// A tile faces one of > v < ^. Plans are part of the source, so a mistake in one is a panic.
import ./grid { Direction, square_count }
import ./room { Layout, Part, Piece, Room, Tile }

pub fn tiles_of(plan: Str) -> Layout {
  words = plan.words().list()
  if words.size != square_count { panic("a plan has the wrong number of squares") }
  var tiles = [Tile.floor; square_count]
  for square, word in words { tiles[square] = tile_of(word) }
  tiles
}

pub fn room_of(plan: Str) -> Room {
  Room.from_tiles(tiles_of(plan)) else panic("a room needs a slot and one chute")
}

fn tile_of(word: Str) -> Tile {
  match word {
    ".." => :floor
    "##" => :crate
    "TA" => :tray(:a)
    "TB" => :tray(:b)
    else => match word[0] {
      'P' => :slot(facing_of(word[1]))
      'C' => :chute(facing_of(word[1]))
      else => :piece(Piece { part: part_of(word[0]), facing: facing_of(word[1]) })
    }
  }
}

table part_of(symbol: u8) -> Part {
  '-'  => :belt
  'R'  => :stamper(:red)
  'B'  => :stamper(:blue)
  'Y'  => :stamper(:reply)
  'r'  => :flap(:red)
  'b'  => :flap(:blue)
  'y'  => :flap(:reply)
  't'  => :trip_flap
  'c'  => :copier
  else => panic("a plan has an unknown part")
}

table facing_of(symbol: u8) -> Direction {
  '>'  => :east
  'v'  => :south
  '<'  => :west
  '^'  => :north
  else => panic("a plan has an unknown direction")
}
