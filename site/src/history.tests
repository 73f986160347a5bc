import ./helpers { at, plain, red, room_with }
import ./samples { Sample }

test "a letter that goes down the chute must have come out of it" {
  room = room_with("P> -> C> -> TA")
  post = [at(6, plain)]
  expect not History(room, post, none).is_consistent()

  history = History(room, post, plain)
  expect history.is_consistent()
  expect history.deliveries() == [Delivery { tick: 2, tray: :a, letter: plain }]
}

test "a stamp that's picked up on the way has to match too" {
  room = room_with("P> R> C> -> TA")
  expect not History(room, [at(6, plain)], plain).is_consistent()
  expect History(room, [at(6, plain)], red).is_consistent()
  expect not History(room, [at(6, plain)], red.stamped(:blue)).is_consistent()
}

test "a letter that's one tick late misses the hatch" {
  room = room_with("P> -> C> -> TA")
  expect History(room, [at(8, plain)], none).entered() == plain
  expect History(room, [at(9, plain)], none).entered() is none
}

test "a letter that's fed straight back in can be its own cause" {
  expect History(room_with("Pv C> -<"), [], each(none, some(plain), some(red))).is_consistent()
}

test "a history is worth watching until the hatch has opened and the last letter has landed" {
  room = room_with("P> -> -> TA Cv")
  expect History(room, [at(0, plain)], none).last_busy_tick() == 10
  expect History(room, [at(9, plain)], none).last_busy_tick() == 12
}

test "in any machine, no letter jumps, vanishes, loses a stamp or comes from nowhere" (
  seed: u32,
  guess: Letter?,
) {
  Sample { room, post } = Sample(seed)
  frames = History(room, post, guess).frames
  for tick in 1..frames.size {
    (before, after) = (frames[tick - 1].items, frames[tick].items)
    for item in before {
      tile = room.tiles[item.square]
      is_done = tile is :floor | :tray(_) or (item.square == room.chute and tick == 11)
      later = after.filter(other => other.id == item.id)
      expect later.size == if is_done { 0 } else { 1 }
      for moved in later {
        expect (moved.square - item.square).abs() is 0 | 1 | 9
        is_stamped = moved.square != item.square
          and tile is :piece(piece)
          and piece.part is :stamper(stamp)
          and moved.letter == item.letter.stamped(stamp)
        expect is_stamped or moved.letter == item.letter
      }
    }

    for item in after {
      if item.square == room.slot or before.any(other => other.id == item.id) { continue }
      expect room.tiles[item.square] is :piece(piece) and piece.part == :copier
      expect frames[tick - 1].letter_on(item.square) == item.letter
    }
  }
}

test "in any machine, playback doesn't stop before the last delivery or the last move" (
  seed: u32,
  guess: Letter?,
) {
  Sample { room, post } = Sample(seed)
  history = History(room, post, guess)
  last = history.last_busy_tick()
  expect last >= 10 and history.deliveries().all(delivery => delivery.tick <= last)
  for frame in history.frames[last..] {
    expect frame.items.all(item => history.frames[last].items.has(item))
  }
}
