import ./helpers { at, plain, red, room_with }
import ./history { closing_tick }
import ./letter { Stamp, candidates, describe }
import ./room { Part }
import ./samples { Sample }

fn seen_at(tick: Int, top: Str, post: [Post], emerging: Letter? = none) -> List<Text> {
  room = room_with(top)
  var frame = Frame.first(room, post, emerging)
  for _ in 0..tick { frame.advance(room, post) }
  frame.items.map(item => "{describe(item.letter)} on {grid.name(item.square)}")
}

test "a letter arrives on time, moves a square a tick, and is lost on bare floor" {
  top = "P> -> .. Cv"
  expect seen_at(1, top, [at(2, plain)]).is_empty()
  expect seen_at(2, top, [at(2, plain)]) == ["a plain question on A1"]
  expect seen_at(4, top, [at(2, plain)]) == ["a plain question on C1"]
  expect seen_at(5, top, [at(2, plain)]).is_empty()
}

test "a letter waits at a wall, a crate or the slot" {
  top = each("P> -^ .. Cv", "P> -> ## Cv", "P> -< .. Cv")
  expect seen_at(9, top, [at(0, plain)]) == ["a plain question on B1"]
}

test "a letter is stamped as it leaves each stamper" {
  top = "P> R> Y> B> TA Cv"
  expect seen_at(1, top, [at(0, plain)]) == ["a plain question on B1"]
  expect seen_at(2, top, [at(0, plain)]) == ["a red question on C1"]
  expect seen_at(4, top, [at(0, plain)]) == ["a red and blue reply on E1"]
}

test "a sorting flap turns the letters that have its stamp, and lets the rest go straight on" {
  expect seen_at(3, "P> rv -^ Cv .. .. .. .. .. ## -<", [at(0, red), at(1, plain)])
    == ["a red question on B2", "a plain question on C1"]
}

test "a trip flap turns every second letter" {
  post = [at(0, plain), at(1, red), at(2, plain)]
  expect seen_at(5, "P> tv -> -^ Cv .. .. .. .. ## -<", post)
    == ["a plain question on D1", "a red question on B2", "a plain question on C1"]
}

test "a copier sends the original straight on, and one copy along its arrow a tick later" {
  top = "P> cv -^ Cv .. .. .. .. .. ## -<"
  expect seen_at(2, top, [at(0, red)]) == ["a red question on C1", "a red question on B1"]
  expect seen_at(each(3, 8), top, [at(0, red)]) == ["a red question on C1", "a red question on B2"]
}

test "the older letter wins a square that two want" {
  expect seen_at(1, "P> -^ C<", [at(0, plain)], emerging: red)
    == ["a red question on B1", "a plain question on A1"]
}

test "letters queue at the hatch, and only the first gets in" {
  post = [at(0, red), at(1, plain), at(2, red)]
  expect seen_at(9, "P> -> Cv", post) == ["a red question on B1", "a plain question on A1"]
  expect seen_at(10, "P> -> Cv", post)
    == ["a red question on C1", "a plain question on B1", "a red question on A1"]
  expect seen_at(15, "P> -> Cv", post) == ["a plain question on B1", "a red question on A1"]
}

test "two letters that meet head on both wait" {
  expect seen_at(9, "P> -> -< C<", [at(0, plain)], emerging: red)
    == ["a red question on C1", "a plain question on B1"]
}

test "letters that fill a ring of belts all wait" {
  post = [at(0, red), at(1, plain), at(2, plain), at(3, plain)]
  seen = seen_at(each(4, 5, 6), "P> -> -v .. Cv .. .. .. .. .. -^ -<", post)
  expect seen.size == 4 and seen[0] == "a red question on B2"
}

// The rest of this file is a model of one tick, written from the handbook. Where the real code
// moves letters one at a time, this asks of each letter whether its way will be clear.

fn part_under(room: Room, item: Item) -> Part? {
  if room.tiles[item.square] is :piece(piece) { piece.part } else { none }
}

// The letter as it would be after a move, or none if it faces a wall.
fn modeled_move(room: Room, before: Frame, item: Item) -> Item? {
  heading = match (room.tiles[item.square], part_under(room, item)) {
    (_, some(:flap(stamp))) if not item.letter.has(stamp) => item.heading
    (_, some(:trip_flap)) if not before.raised_flaps.has(item.square) => item.heading
    (_, some(:copier)) if not item.is_fresh_copy => item.heading
    (:piece(piece), _) => piece.facing
    (:slot(facing) | :chute(facing), _) => facing
    else => panic("a letter is resting where none can")
  }

  square: Square = match heading {
    :east if item.square % 9 < 8 => item.square + 1
    :west if item.square % 9 > 0 => item.square - 1
    :south if item.square < 36 => item.square + 9
    :north if item.square >= 9 => item.square - 9
    else => return none
  }

  var moved = Item { ..item, square, heading, is_fresh_copy: false }
  if part_under(room, item) is some(:stamper(stamp)) { moved.letter = item.letter.stamped(stamp) }
  moved
}

fn remaining(room: Room, before: Frame) -> List<Item> {
  before.items.filter(item => before.tick == 0 or room.tiles[item.square] is :slot(_) | :piece(_))
}

// `behind` has the letters that are waiting for this one. A ring of letters waits for itself.
fn will_move(room: Room, before: Frame, item: Item, behind: [Item]) -> Bool {
  target = modeled_move(room, before, item)?.square else return false
  if behind.has(item) or room.tiles[target] is :crate | :slot(_) { return false }
  if target == room.chute and before.tick != 9 { return false }

  items = remaining(room, before)
  rivals = items.filter(other => modeled_move(room, before, other)?.square == target)
  if rivals.any(rival => rival.id < item.id) { return false }

  ahead = items.first_where(other => other.square == target) else return true
  not is_copied(room, ahead) and will_move(room, before, ahead, behind + [item])
}

fn is_copied(room: Room, item: Item) -> Bool {
  part_under(room, item) == :copier and not item.is_fresh_copy
}

fn expect_as_modeled(room: Room, post: [Post], before: Frame, after: Frame) {
  var kept = List<Item>(), added = List<Item>(), raised = Set.of(before.raised_flaps)
  for item in remaining(room, before) {
    if modeled_move(room, before, item) is some(moved) and will_move(room, before, item, []) {
      kept.push(moved)
      if is_copied(room, item) { added.push(Item { ..item, id: 0, is_fresh_copy: true }) }
      if part_under(room, item) != :trip_flap { continue }
      if raised.has(item.square) {
        _ = raised.swap_remove(item.square)
      } else {
        raised.add(item.square)
      }
    } else {
      kept.push(item)
    }
  }

  var posted = before.posted
  is_slot_clear = kept.all(item => item.square != room.slot)
  if post.get(posted) is some(next) and next.tick <= before.tick + 1 and is_slot_clear {
    added.push(Item { id: 0, letter: next.letter, square: room.slot })
    posted += 1
  }

  expect after.items.size == kept.size + added.size and after.items[..kept.size] == kept
  expect after.items[kept.size..].map(item => Item { ..item, id: 0 }).sorted_by(item => item.square)
    == added.sorted_by(item => item.square)
  expect Set.of(after.raised_flaps) == raised and after.posted == posted
}

fn expect_day_as_modeled(sample: Sample, emerging: Letter?) {
  var frame = Frame.first(sample.room, sample.post, emerging)
  for _ in 0..closing_tick {
    before = copy frame
    frame.advance(sample.room, sample.post)
    expect_as_modeled(sample.room, sample.post, before, frame)
  }
}

test "in any room and with any post, each tick is as the model says" (
  seed: u32,
  emerging: Letter?,
) {
  expect_day_as_modeled(Sample(seed), emerging)
}

// A rare meeting, such as two letters at the open hatch, takes more rooms than a test generates.
test "in two thousand rooms, each tick is as the model says" {
  guesses = candidates(Stamp.all)
  for seed in 0..2000 {
    expect_day_as_modeled(Sample(u32(seed)), guesses[seed % guesses.size])
  }
}
