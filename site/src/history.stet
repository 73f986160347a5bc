// A history is one whole day in the mail room, given a guess at what comes out of the chute.
import ./frame { Frame, Post, ticks_back }
import ./grid { square_count }
import ./letter { Letter, Stamp }
import ./origins { first_at_hatch, has_origin }
import ./room { Room, Tray }
import ./rulebook { follows, is_frame_of, is_opening, leaving }

pub const closing_tick = 16

pub data Delivery { tick: Int, tray: Tray, letter: Letter }

// All that's said about a history is read from its frames, which are also what the page plays.
pub type History { pub readonly room: Room, pub readonly frames: List<Frame> }
  claim @frames.size == closing_tick + 1
  claim every tick in 0..@frames.size { @frames[tick].tick == tick }

pub fn History.new(room: Room, post: [Post], guess: Letter?) -> History {
  claim result.emerged() == guess and result.room == room
  claim never panics
  claim terminates

  // The day begins with this guess and this post, and each tick follows from the one before.
  claim is_opening(room, post, guess, result.frames[0])
  claim every tick in 0..closing_tick {
    follows(room, post, result.frames[tick], result.frames[tick + 1])
  }

  claim every frame in result.frames { is_frame_of(room, frame) }

  // What enters the chute is the oldest letter that was at its hatch at tick 9, if there was one.
  claim match first_at_hatch(room, result.frames[9]) {
    some(item) => result.entered() == leaving(room, item)
    none => result.entered() is none
  }

  // Nothing is sent back that wasn't posted in time, unless it came out of the chute.
  claim if result.entered() is some(letter) { has_origin(room, post, guess, 10, letter) }

  var frame = Frame.first(room, post, guess)
  var frames: List<Frame> = [frame]
  for now in 0..closing_tick {
    invariant frames.size == now + 1 and frames[now] == frame
    invariant every tick in 0..=now {
      frames[tick].tick == tick and is_frame_of(room, frames[tick])
    }

    invariant every tick in 0..now { follows(room, post, frames[tick], frames[tick + 1]) }
    invariant every earlier in frames {
      every item in earlier.items { has_origin(room, post, guess, earlier.tick, item.letter) }
    }

    frame.advance(room, post)
    proof origins.origins_last(room, post, guess, frames[now], frame)
    frames.push(frame)
  }

  proof origins.hatch_takes_the_first(room, post, frames[9], frames[10])
  History { room, frames }
}

pub fn History.emerged(self) -> Letter? { @frames[0].letter_on(@room.chute) }
pub fn History.entered(self) -> Letter? { @frames[ticks_back].letter_on(@room.chute) }

pub fn History.is_consistent(self) -> Bool {
  // Either the chute is empty at tick 0 and at tick 10, or its two letters agree in every stamp.
  claim result == match (@frames[0].letter_on(@room.chute), @frames[10].letter_on(@room.chute)) {
    (none, none) => true
    (some(early), some(late)) => every stamp: Stamp { early.has(stamp) == late.has(stamp) }
    else => false
  }

  @entered() == @emerged()
}

pub fn History.deliveries(self) -> List<Delivery> {
  // Every letter that's seen in a tray is counted, and no other.
  claim every frame in @frames {
    every item in frame.items {
      if @room.tiles[item.square] is :tray(tray) {
        result.has(Delivery { tick: frame.tick, tray, letter: item.letter })
      }
    }
  }

  claim every delivery in result {
    0 <= delivery.tick <= closing_tick and any item in @frames[delivery.tick].items {
      item.letter == delivery.letter and @room.tiles[item.square] == :tray(delivery.tray)
    }
  }

  // None is listed twice: a tray has as many deliveries as there are letters seen in it.
  claim every tray: Tray {
    result.count(delivery => delivery.tray == tray) == @letters_seen_in(tray)
  }

  // The earliest comes first.
  claim every later in 1..result.size { result[later - 1].tick <= result[later].tick }

  claim never panics

  var found = List<Delivery>()
  for tick, frame in @frames {
    // The list stays short, which tells other proofs that this can't run out of memory.
    invariant found.size <= tick * square_count

    for index, item in frame.items {
      // It grows by one at most for each letter.
      invariant found.size <= tick * square_count + index

      :tray(tray) = @room.tiles[item.square] else continue
      found.push(Delivery { tick: frame.tick, tray, letter: item.letter })
    }
  }

  found
}

pub spec fn History.letters_seen_in(self, tray: Tray) -> Int {
  @frames.sum(frame => frame.items.count(item => @room.tiles[item.square] == :tray(tray)))
}

// After this tick there's nothing more to watch. It's never before the hatch opens.
pub fn History.last_busy_tick(self) -> Int {
  for tick in reverse ticks_back + 1..=closing_tick {
    if @frames[tick].items.any(item => not @frames[tick - 1].items.has(item)) { return tick }
  }

  ticks_back
}
