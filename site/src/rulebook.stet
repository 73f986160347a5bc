// What the handbook says that each part does, for the claims in frame.stet and history.stet. None
// of this is run, and it's kept apart from the code so that one slip can't change both.
import ./frame { Frame, Item, Post }
import ./grid { Direction, Square }
import ./letter { Letter }
import ./room { Part, Room }

// At tick 0 the room has just the letter that emerges, and the first of the post if that's due.
pub spec fn is_opening(room: Room, post: [Post], emerging: Letter?, frame: Frame) -> Bool {
  frame.tick == 0
    and is_frame_of(room, frame)
    and frame.raised_flaps.is_empty()
    and frame.letter_on(room.chute) == emerging
    and if is_due(post, 0, 0) {
      frame.posted == 1 and frame.letter_on(room.slot) == post[0].letter
    } else {
      frame.posted == 0 and frame.letter_on(room.slot) is none
    }
}

pub spec fn follows(room: Room, post: [Post], before: Frame, after: Frame) -> Bool {
  after.tick == before.tick + 1
    and letters_move(room, before, after)
    and oldest_goes_first(room, before, after)
    and none_change_places(room, before, after)
    and newcomers_are_explained(room, before, after)
    and copiers_copy(room, before, after)
    and trip_flaps_flip(room, before, after)
    and post_arrives(room, post, before, after)
}

// No letter vanishes. Each takes one step as its square directs, or stays just as it is if it
// can't.
pub spec fn letters_move(room: Room, before: Frame, after: Frame) -> Bool {
  in_play = still_in_play(room, before)
  in_play.size <= after.items.size and every i, item in in_play {
    if after.items[i] == item {
      is_blocked(room, after, square_ahead(room, before, item))
    } else {
      is_step(room, before, item, after.items[i])
        and not is_shut(room, after.tick, after.items[i].square)
    }
  }
}

// No letter takes a square that an older one wants.
pub spec fn oldest_goes_first(room: Room, before: Frame, after: Frame) -> Bool {
  in_play = still_in_play(room, before)
  in_play.size <= after.items.size and every i, item in in_play {
    if any older in 0..i { are_rivals(room, before, in_play[older], item) } {
      after.items[i] == item
    }
  }
}

// Two letters never pass through each other.
pub spec fn none_change_places(room: Room, before: Frame, after: Frame) -> Bool {
  in_play = still_in_play(room, before)
  in_play.size <= after.items.size and every i, item in in_play {
    every older in 0..i {
      after.items[older].square != item.square or after.items[i].square != in_play[older].square
    }
  }
}

// No letter comes from nowhere. A new one is either a copy or the next in the post.
pub spec fn newcomers_are_explained(room: Room, before: Frame, after: Frame) -> Bool {
  in_play = still_in_play(room, before)
  every k in in_play.size..after.items.size {
    (after.posted != before.posted and k == after.items.size - 1)
      or any item in in_play { awaits_copying(room, item) and is_copy(item, after.items[k]) }
  }
}

// A copier copies each letter that leaves it, apart from a copy that it has just made.
pub spec fn copiers_copy(room: Room, before: Frame, after: Frame) -> Bool {
  in_play = still_in_play(room, before)
  in_play.size <= after.items.size and every i, item in in_play {
    if awaits_copying(room, item) and after.items[i] != item {
      any k in in_play.size..after.items.size { is_copy(item, after.items[k]) }
    }
  }
}

// A trip flap flips just when a letter leaves it.
pub spec fn trip_flaps_flip(room: Room, before: Frame, after: Frame) -> Bool {
  in_play = still_in_play(room, before)
  in_play.size <= after.items.size and every square: Square {
    (after.raised_flaps.has(square) != before.raised_flaps.has(square))
      == (is_part(room, square, :trip_flap)
        and any i, item in in_play { item.square == square and after.items[i] != item })
  }
}

// The post comes in order. It's never early, and it's late only if the slot is still full.
pub spec fn post_arrives(room: Room, post: [Post], before: Frame, after: Frame) -> Bool {
  if after.posted == before.posted {
    not is_due(post, before.posted, after.tick)
      or any item in after.items { item.square == room.slot }
  } else {
    after.posted == before.posted + 1
      and after.items.size > still_in_play(room, before).size
      and is_due(post, before.posted, after.tick)
      and is_arrival(room, post[before.posted], after.items[after.items.size - 1])
  }
}

// A day begins with letters only in the chute and the slot, of which the chute's is the older.
// After that, the chute is empty except at tick 10.
pub spec fn is_frame_of(room: Room, frame: Frame) -> Bool {
  frame.tick >= 0 and every i, item in frame.items {
    if frame.tick == 0 {
      item.square == room.slot or (item.square == room.chute and i == 0)
    } else {
      item.square != room.chute or frame.tick == 10
    }
  }
}

pub spec fn is_part(room: Room, square: Square, part: Part) -> Bool {
  room.tiles[square] is :piece(piece) and piece.part == part
}

// A letter's day is over once it has fallen on the floor, landed in a tray or entered the chute.
pub spec fn is_done(room: Room, tick: Int, item: Item) -> Bool {
  room.tiles[item.square] is :floor | :tray(_) or (item.square == room.chute and tick > 0)
}

pub spec fn still_in_play(room: Room, frame: Frame) -> [Item] {
  frame.items.filter(item => not is_done(room, frame.tick, item))
}

// A letter follows the arrow that it's on, unless a flap or a copier lets it go straight on.
pub spec fn way_out(room: Room, frame: Frame, item: Item) -> Direction {
  match room.tiles[item.square] {
    :piece(piece) => match piece.part {
      :flap(stamp) if not item.letter.has(stamp) => item.heading
      :trip_flap if not frame.raised_flaps.has(item.square) => item.heading
      :copier if not item.is_fresh_copy => item.heading
      else => piece.facing
    }
    :slot(facing) | :chute(facing) => facing
    else => item.heading
  }
}

// This is none if the letter faces a wall.
pub spec fn square_ahead(room: Room, frame: Frame, item: Item) -> Square? {
  grid.neighbor(item.square, way_out(room, frame, item))
}

pub spec fn are_rivals(room: Room, frame: Frame, item: Item, other: Item) -> Bool {
  square_ahead(room, frame, item) == square_ahead(room, frame, other)
}

// No letter can move onto this square at this tick.
pub spec fn is_shut(room: Room, tick: Int, square: Square) -> Bool {
  room.tiles[square] is :crate | :slot(_) or (square == room.chute and tick != 10)
}

pub spec fn is_blocked(room: Room, frame: Frame, ahead: Square?) -> Bool {
  square = ahead else return true
  is_shut(room, frame.tick, square) or any other in frame.items { other.square == square }
}

// The letter as it is once it has left its square.
pub spec fn leaving(room: Room, item: Item) -> Letter {
  if room.tiles[item.square] is :piece(piece) and piece.part is :stamper(stamp) {
    item.letter.stamped(stamp)
  } else {
    item.letter
  }
}

// `later` is the same letter as `item` of this frame, one square further on.
pub spec fn is_step(room: Room, frame: Frame, item: Item, later: Item) -> Bool {
  square_ahead(room, frame, item) == later.square
    and later.heading == way_out(room, frame, item)
    and later.letter == leaving(room, item)
    and later.id == item.id
    and later.is_from_chute == item.is_from_chute
    and not later.is_fresh_copy
}

pub spec fn awaits_copying(room: Room, item: Item) -> Bool {
  is_part(room, item.square, :copier) and not item.is_fresh_copy
}

pub spec fn is_copy(original: Item, other: Item) -> Bool {
  other == Item { ..original, id: other.id, is_fresh_copy: true }
}

pub spec fn is_due(post: [Post], index: Size, tick: Int) -> Bool {
  index < post.size and post[index].tick <= tick
}

pub spec fn is_arrival(room: Room, post: Post, item: Item) -> Bool {
  item == Item { id: item.id, letter: post.letter, square: room.slot }
}
