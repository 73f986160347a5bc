import ./helpers { at, plain, red, room_with }
import ./letter { describe }

fn seen_at(tick: Int, top: Str, post: [Post], emerging: Letter? = none) -> List<Text> {
  room = room_with(top)
  var frame = Frame.first(room, post, emerging)
  for _ in 0..tick { frame.advance(room, post) }
  frame.items.map(item => "{describe(item.letter)} on {grid.name(item.square)}")
}

test "a letter arrives on time, moves a square a tick, and is lost on bare floor" {
  top = "P> -> .. Cv"
  expect seen_at(1, top, [at(2, plain)]).is_empty()
  expect seen_at(2, top, [at(2, plain)]) == ["a plain question on A1"]
  expect seen_at(4, top, [at(2, plain)]) == ["a plain question on C1"]
  expect seen_at(5, top, [at(2, plain)]).is_empty()
}

test "a letter waits at a wall, a crate or the slot" {
  top = each("P> -^ .. Cv", "P> -> ## Cv", "P> -< .. Cv")
  expect seen_at(9, top, [at(0, plain)]) == ["a plain question on B1"]
}

test "a letter is stamped as it leaves each stamper" {
  top = "P> R> Y> B> TA Cv"
  expect seen_at(1, top, [at(0, plain)]) == ["a plain question on B1"]
  expect seen_at(2, top, [at(0, plain)]) == ["a red question on C1"]
  expect seen_at(4, top, [at(0, plain)]) == ["a red and blue reply on E1"]
}

test "a sorting flap turns the letters that have its stamp, and lets the rest go straight on" {
  expect seen_at(3, "P> rv -^ Cv .. .. .. .. .. ## -<", [at(0, red), at(1, plain)])
    == ["a red question on B2", "a plain question on C1"]
}

test "a trip flap turns every second letter" {
  post = [at(0, plain), at(1, red), at(2, plain)]
  expect seen_at(5, "P> tv -> -^ Cv .. .. .. .. ## -<", post)
    == ["a plain question on D1", "a red question on B2", "a plain question on C1"]
}

test "a copier sends the original straight on, and one copy along its arrow a tick later" {
  top = "P> cv -^ Cv .. .. .. .. .. ## -<"
  expect seen_at(2, top, [at(0, red)]) == ["a red question on C1", "a red question on B1"]
  expect seen_at(each(3, 8), top, [at(0, red)]) == ["a red question on C1", "a red question on B2"]
}

test "the older letter wins a square that two want" {
  expect seen_at(1, "P> -^ C<", [at(0, plain)], emerging: red)
    == ["a red question on B1", "a plain question on A1"]
}

test "letters queue at the hatch, and only the first gets in" {
  post = [at(0, red), at(1, plain), at(2, red)]
  expect seen_at(9, "P> -> Cv", post) == ["a red question on B1", "a plain question on A1"]
  expect seen_at(10, "P> -> Cv", post)
    == ["a red question on C1", "a plain question on B1", "a red question on A1"]
  expect seen_at(15, "P> -> Cv", post) == ["a plain question on B1", "a red question on A1"]
}
