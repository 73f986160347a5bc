import ./helpers { at, plain, red, room_with }
import ./history { Delivery }
import ./samples { Sample }

test "a letter that waits in the slot arrives only once, and the next when there's room" {
  history = History(room_with("P> Cv"), [at(2, red), at(3, plain)], none)
  expect narrate(history, 2) == "A red question arrives in the post."
  expect narrate(history, each(3, 9, 11)) == ""
  expect narrate(history, 10)
    == "A plain question arrives in the post. A red question goes into the chute."
}

test "in any room, the tracks tell of the deliveries that were judged and the post that came" (
  seed: u32,
  guess: Letter?,
) {
  Sample { room, post } = Sample(seed)
  history = History(room, post, guess)
  var landed = List<Delivery>(), arrived = List<Letter>()
  for event in events_of(history) {
    match event.happening {
      :lands(tray) => landed.push(Delivery { tick: event.tick, tray, letter: try event.letter })
      :arrives => arrived.push(try event.letter)
      else => {}
    }
  }

  expect landed == history.deliveries()
  expect arrived == post[..(try history.frames.last()).posted].map(posted => posted.letter)
}
