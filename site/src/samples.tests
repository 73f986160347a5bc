// Random rooms and post, for the tests that have to hold of any machine.
import random
import ./draft { Draft }
import ./frame { Post }
import ./grid { Direction, square_count }
import ./inquiry { Mailbag }
import ./letter { Letter, Stamp }
import ./machine { Pieces }
import ./room { Part, Piece, Room, Tile, every_part }
import ./wishes { Wishes }

pub data Sample { room: Room, post: List<Post> }

pub fn Sample.new(seed: u32) -> Sample {
  var rng = random.new(seed)
  room = random_room(edit rng)
  Sample { room, post: random_post(edit rng) }
}

// The fixtures may be anywhere, and the rest is nearly all pieces, where letters fork, meet and
// jam.
fn random_room(edit rng: random.Rng) -> Room {
  parts = every_part + [:copier, :copier, :copier, :trip_flap]
  loop {
    var tiles = [Tile.floor; square_count]
    for square in 0..square_count {
      tiles[square] = match rng.below(24) {
        0 | 1 => :floor
        2 => :crate
        3 => :tray(:a)
        4 => :tray(:b)
        else => :piece(random_piece(edit rng, parts))
      }
    }

    tiles[rng.below(square_count)] = :slot(Direction.all[rng.below(4)])
    tiles[rng.below(square_count)] = :chute(Direction.all[rng.below(4)])
    if Room.from_tiles(tiles) is some(room) { return room }
  }
}

pub fn random_piece(edit rng: random.Rng, parts: [Part]) -> Piece {
  Piece { part: parts[rng.below(parts.size)], facing: Direction.all[rng.below(4)] }
}

// There may be no letters, or several that are due at once, or out of order, or after closing time.
fn random_post(edit rng: random.Rng) -> List<Post> {
  var post = List<Post>(), tick = 0
  for _ in 0..rng.below(8) {
    tick += Int(rng.below(6)) - 1
    var letter = Letter {}
    for stamp in Stamp.all {
      if rng.below(3) == 0 { letter = letter.stamped(stamp) }
    }

    post.push(Post { tick, letter })
  }

  post
}

// A draft whose trays should stay empty, and pieces to lay in it. Some drafts have flaws.
pub fn written(seed: u32) -> (Draft, Pieces) {
  var rng = random.new(seed), mailbags = List<Mailbag>(), pieces = Pieces()
  for _ in 0..=rng.below(2) {
    var post = random_post(edit rng).filter(next => 0 <= next.tick <= 16)
    rng.shuffle(edit post)
    post.truncate(min(post.size, 4))
    mailbags.push(Mailbag { post, wishes: Wishes {} })
  }

  var draft = Draft { layout: [Tile.floor; square_count], mailbags }
  for square, tile in random_room(edit rng).tiles {
    if tile is :piece(piece) and rng.below(10) > 0 {
      pieces[square] = piece
    } else {
      draft.put(square, tile)
    }
  }

  for part in every_part {
    if rng.below(3) == 0 { draft.set_stock(part, rng.below(5)) }
  }

  for stamp in Stamp.all { draft.switch_stamp(stamp, rng.below(4) == 0) }
  (draft, pieces)
}
