import ./helpers { at, plain, red, room_with }

test "a letter that goes down the chute must have come out of it" {
  room = room_with("P> -> C> -> TA")
  post = [at(6, plain)]
  expect not History(room, post, none).is_consistent()

  history = History(room, post, plain)
  expect history.is_consistent()
  expect history.deliveries() == [Delivery { tick: 2, tray: :a, letter: plain }]
}

test "a stamp that's picked up on the way has to match too" {
  room = room_with("P> R> C> -> TA")
  expect not History(room, [at(6, plain)], plain).is_consistent()
  expect History(room, [at(6, plain)], red).is_consistent()
  expect not History(room, [at(6, plain)], red.stamped(:blue)).is_consistent()
}

test "a letter that's one tick late misses the hatch" {
  room = room_with("P> -> C> -> TA")
  expect History(room, [at(8, plain)], none).entered() == plain
  expect History(room, [at(9, plain)], none).entered() is none
}

test "a letter that's fed straight back in can be its own cause" {
  expect History(room_with("Pv C> -<"), [], each(none, some(plain), some(red))).is_consistent()
}

test "a history is worth watching until the hatch has opened and the last letter has landed" {
  room = room_with("P> -> -> TA Cv")
  expect History(room, [at(0, plain)], none).last_busy_tick() == 10
  expect History(room, [at(9, plain)], none).last_busy_tick() == 12
}
