import ./helpers { at, plain, red, room_with }
import ./wishes { Wish }

fn early(letter: Letter) -> Mailbag {
  Mailbag { post: [at(6, letter)], wishes: Wishes { a: Wish { letter, by_tick: 4 } } }
}

test "one consistent history that fills the order solves a level" {
  room = room_with("P> -> C> -> TA")
  expect try_all(room, early(red), [:red]).map(trial => trial.outcome)
    == [:contradiction, :contradiction, :filled]
  expect judge(room, [early(red), early(plain)], [:red]) == :solved
}

test "every mailbag has to be served" {
  room = room_with("P> R> C> -> TA")
  expect judge(room, [early(red)], [:red]) == :solved
  expect judge(room, [early(plain), early(red)], [:red]) == :unfilled
}

test "a letter that turns its younger self away from the chute is a paradox, though it's delivered" {
  room = room_with("""
    .. Cv -< .. .. .. .. .. ..
    P> tv -^ .. .. .. .. .. ..
    .. TA
    """)
  expect try_all(room, early(plain), []).map(trial => trial.entered) == [plain, none]
  expect judge(room, [early(plain)], []) == :paradox
}

test "one good history isn't enough if another fits too" {
  // Whatever comes out is copied to the tray and fed back in.
  room = room_with("""
    P^ C> cv TA .. .. .. .. ..
    .. -^ -<
    """)
  expect try_all(room, early(plain), []).map(trial => trial.outcome)
    == [:unfilled(:missing(:a, plain)), :filled]
  expect judge(room, [early(plain)], []) == :unfilled
}
