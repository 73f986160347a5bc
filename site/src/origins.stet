// Where the letter that enters the chute has come from. All of this follows from the rulebook.
import ./frame { Frame, Item, Post }
import ./grid { Square }
import ./letter { Letter, Stamp }
import ./room { Room }
import ./rulebook {
  follows, is_frame_of, is_opening, is_part, leaving, square_ahead, still_in_play,
}

// The letter is the one that emerged, or one that was posted by this tick, or a copy of either.
pub spec fn has_origin(
  room: Room,
  post: [Post],
  guess: Letter?,
  tick: Int,
  letter: Letter,
) -> Bool {
  (guess is some(emerged) and could_become(room, emerged, letter)) or any posted in post {
    posted.tick <= tick and could_become(room, posted.letter, letter)
  }
}

// A letter never loses a stamp, and only gains those that the room has stampers for.
pub spec fn could_become(room: Room, early: Letter, late: Letter) -> Bool {
  every stamp: Stamp {
    early.has(stamp) == late.has(stamp) or (late.has(stamp) and has_stamper(room, stamp))
  }
}

pub spec fn has_stamper(room: Room, stamp: Stamp) -> Bool {
  any square: Square { is_part(room, square, :stamper(stamp)) }
}

// The oldest letter that faces the chute from a square beside it.
pub spec fn first_at_hatch(room: Room, frame: Frame) -> Item? {
  still_in_play(room, frame).first_where(item => square_ahead(room, frame, item) == room.chute)
}

pub proof fn origins_last(room: Room, post: [Post], guess: Letter?, before: Frame, after: Frame) {
  require follows(room, post, before, after)
  require every item in before.items { has_origin(room, post, guess, before.tick, item.letter) }
  claim every item in after.items { has_origin(room, post, guess, after.tick, item.letter) }

  prove every item in still_in_play(room, before) {
    has_origin(room, post, guess, after.tick, item.letter)
  }
}

pub proof fn hatch_takes_the_first(room: Room, post: [Post], before: Frame, after: Frame) {
  require before.tick == 9 and is_frame_of(room, before) and follows(room, post, before, after)
  claim match first_at_hatch(room, before) {
    some(item) => after.letter_on(room.chute) == leaving(room, item)
    none => after.letter_on(room.chute) is none
  }
}
