// The mail room at one tick, and how it gets to the next.
import ./grid { Direction, Square, square_count }
import ./letter { Letter }
import ./room { Room, Tile }
import ./rulebook {
  are_rivals, awaits_copying, follows, is_arrival, is_blocked, is_copy, is_due, is_frame_of,
  is_opening, is_part, is_shut, is_step, none_change_places, square_ahead, still_in_play, way_out,
}

// The chute lets a letter out at tick 0, and its hatch opens this many ticks later.
pub const ticks_back = 10

// A letter that comes through the slot at `tick`, or as soon after that as the slot is clear.
pub data Post { tick: Int, letter: Letter }

// A letter on its way through the room.
pub data Item {
  key id: Int,
  letter: Letter,
  square: Square,
  heading: Direction = :east,
  is_from_chute: Bool = false,
  // True of a copy that hasn't yet left the copier.
  is_fresh_copy: Bool = false,
}

pub type Frame {
  pub readonly tick: Int,
  // The oldest letter comes first.
  pub readonly items: List<Item>,
  pub readonly raised_flaps: List<Square> = [],
  pub readonly posted: Size = 0,
  pub readonly next_id: Int = 1,
}
  // A square holds one letter at most, so only one can ever enter the chute.
  claim every later in 0..@items.size {
    every earlier in 0..later { @items[earlier].square != @items[later].square }
  }
  // Each letter has an id of its own, and the older letter has the lower one.
  claim every later in 0..@items.size {
    every earlier in 0..later { @items[earlier].id < @items[later].id }
  }
  claim every item in @items { item.id < @next_id }
  claim @raised_flaps.all_distinct(square => square)
  claim @items.size <= square_count and @raised_flaps.size <= square_count

pub fn Frame.first(room: Room, post: [Post], emerging: Letter?) -> Frame {
  claim result.tick == 0 and result.letter_on(room.chute) == emerging
  claim is_opening(room, post, emerging, result)

  var items = List<Item>()
  if emerging is some(letter) {
    items.push(Item { id: 0, letter, square: room.chute, is_from_chute: true })
  }

  var frame = Frame { tick: 0, items }
  frame.take_post(room, post)
  frame
}

pub fn Frame.letter_on(self, square: Square) -> Letter? {
  claim (result is none) == every item in @items { item.square != square }
  claim every item in @items {
    if item.square == square { result == item.letter }
  }

  @items.first_where(item => item.square == square)?.letter
}

// Moves each letter one square if it can. The search starts again from the oldest letter after
// each move, so a queue moves up together, and the oldest letter wins a contested square.
pub fn Frame.advance(edit self, room: Room, post: [Post]) {
  require @tick < Int.max_value() and @next_id + square_count < Int.max_value()
  spec before = old self
  claim @tick == before.tick + 1
  claim follows(room, post, before, self)

  // The emerging letter leaves at tick 1, and from then on the chute holds a letter only at
  // tick 10.
  claim if (@tick > 1 or is_frame_of(room, before)) and @tick != 10 {
    every item in @items { item.square != room.chute }
  }

  claim @next_id <= before.next_id + square_count
  claim never panics
  claim terminates

  spec in_play = still_in_play(room, before)
  @items.retain(item => not has_left(room.tiles[item.square], @tick))
  prove @items == in_play
  @tick += 1

  var moved = List<Int>()
  while @next_move(room, moved) is some((index, target)) {
    decreases in_play.count(item => not moved.has(item.id))
    invariant @next_id == before.next_id + @items.size - in_play.size
    invariant @tick == before.tick + 1 and @posted == before.posted and @items.size >= in_play.size
    invariant every i, item in in_play {
      if moved.has(item.id) {
        is_step(room, before, item, @items[i])
          and not is_shut(room, @tick, @items[i].square)
          and @items[i] != item
      } else {
        @items[i] == item
      }
    }

    invariant every i, item in in_play {
      every older in 0..i {
        if are_rivals(room, before, in_play[older], item) { not moved.has(item.id) }
      }
    }

    invariant none_change_places(room, before, self)
    invariant every k in in_play.size..@items.size {
      moved.has(@items[k].id)
        and any item in in_play { awaits_copying(room, item) and is_copy(item, @items[k]) }
    }

    invariant every item in in_play {
      if awaits_copying(room, item) and moved.has(item.id) {
        any k in in_play.size..@items.size { is_copy(item, @items[k]) }
      }
    }

    invariant every square: Square {
      (@raised_flaps.has(square) != before.raised_flaps.has(square))
        == (is_part(room, square, :trip_flap)
          and any item in in_play { item.square == square and moved.has(item.id) })
    }

    // The list stays short, which tells other proofs that this can't run out of memory.
    invariant moved.size + 2 * in_play.count(item => not moved.has(item.id)) <= 2 * in_play.size

    // The letter that emerges is the oldest and has a way out, so it makes the day's first move.
    invariant if before.tick == 0
        and is_frame_of(room, before)
        and in_play.first()?.square == room.chute {
      moved.has(in_play[0].id)
        or (moved.is_empty() and not is_blocked(room, self, square_ahead(room, self, in_play[0])))
    }

    prove index < in_play.size and @items[index] == in_play[index]
    prove way_out(room, self, @items[index]) == way_out(room, before, in_play[index])
    spec moved_before = moved
    moved.push(@items[index].id)
    if @move(room, index, target) is some(copy_id) { moved.push(copy_id) }
    proof count_differs_at(
      in_play,
      index,
      item => not moved_before.has(item.id),
      item => not moved.has(item.id),
    )
  }

  @take_post(room, post)
}

// Whether a letter that's on this tile at this tick is gone by the next.
fn has_left(tile: Tile, tick: Int) -> Bool {
  tile is :floor | :tray(_) or (tile is :chute(_) and tick > 0)
}

// Finds the oldest letter that can still move in this tick, and the square that it's going to.
fn Frame.next_move(self, room: Room, moved: [Int]) -> (Size, Square)? {
  claim if result is some((index, target)) {
    index < @items.size
      and not moved.has(@items[index].id)
      and square_ahead(room, self, @items[index]) == target
      and not is_blocked(room, self, target)
  }

  claim every i, item in @items {
    if i < (result?.0 else @items.size) {
      moved.has(item.id) or is_blocked(room, self, square_ahead(room, self, item))
    }
  }

  for index, item in @items {
    if moved.has(item.id) { continue }
    target = grid.neighbor(item.square, @exit_of(room, item)) else continue
    if @is_open(room, target) { return (index, target) }
  }

  none
}

fn Frame.exit_of(self, room: Room, item: Item) -> Direction {
  claim result == way_out(room, self, item)

  match room.tiles[item.square] {
    :slot(facing) | :chute(facing) => facing
    :piece(piece) => {
      follows_arrow = match piece.part {
        :belt | :stamper(_) => true
        :flap(stamp) => item.letter.has(stamp)
        :trip_flap => @raised_flaps.has(item.square)
        :copier => item.is_fresh_copy
      }

      if follows_arrow { piece.facing } else { item.heading }
    }
    :floor | :crate | :tray(_) => item.heading
  }
}

fn Frame.is_open(self, room: Room, square: Square) -> Bool {
  claim result == not is_blocked(room, self, square)

  @letter_on(square) is none and match room.tiles[square] {
    :crate | :slot(_) => false
    :chute(_) => @tick == ticks_back
    :floor | :tray(_) | :piece(_) => true
  }
}

// A piece does its work as the letter leaves it. If that makes a copy, this returns the copy's id.
fn Frame.move(edit self, room: Room, index: Size, target: Square) -> Int? {
  proved require index < @items.size and @letter_on(target) is none
  proved require square_ahead(room, self, @items[index]) == target
  spec before = old self
  spec mover = before.items[index]
  claim @tick == before.tick and @posted == before.posted
  claim (result is not none) == awaits_copying(room, mover)
  claim @items.size == before.items.size + Int(result is not none)
  claim @next_id == before.next_id + Int(result is not none)
  claim is_step(room, before, mover, @items[index])
  claim every i, other in before.items { i == index or @items[i] == other }
  claim if result is some(id) {
    id == before.next_id
      and @items[before.items.size].id == id
      and is_copy(mover, @items[before.items.size])
  }

  claim every square: Square {
    (@raised_flaps.has(square) != before.raised_flaps.has(square))
      == (square == mover.square and is_part(room, square, :trip_flap))
  }

  item = copy @items[index]
  heading = @exit_of(room, item)
  @items[index] = Item { ..item, square: target, heading, is_fresh_copy: false }

  :piece(piece) = room.tiles[item.square] else return none
  match piece.part {
    :stamper(stamp) => @items[index].letter = item.letter.stamped(stamp)
    :trip_flap => @trip(item.square)
    :copier => if not item.is_fresh_copy { return @add(Item { ..item, is_fresh_copy: true }) }
    :belt | :flap(_) => {}
  }

  none
}

fn Frame.trip(edit self, square: Square) {
  claim every other: Square {
    (@raised_flaps.has(other) != old @raised_flaps.has(other)) == (other == square)
  }

  if @raised_flaps.has(square) {
    @raised_flaps.retain(other => other != square)
  } else {
    @raised_flaps.push(square)
    proof pigeonhole_in_range(@raised_flaps, other => other, 0, square_count)
  }
}

fn Frame.take_post(edit self, room: Room, post: [Post]) {
  spec before = old self
  claim if is_due(post, before.posted, before.tick) and before.letter_on(room.slot) is none {
    @posted == before.posted + 1
      and @items.size == before.items.size + 1
      and @items[..before.items.size] == before.items
      and is_arrival(room, post[before.posted], @items[before.items.size])
  } else {
    identical(self, before)
  }

  next = post.get(@posted) else return
  if next.tick > @tick or @letter_on(room.slot) is not none { return }
  _ = @add(Item { id: 0, letter: next.letter, square: room.slot })
  @posted += 1
}

// Gives the item an id of its own, and returns that.
fn Frame.add(edit self, item: Item) -> Int {
  proved require @letter_on(item.square) is none

  @items.push(Item { ..item, id: @next_id })
  proof pigeonhole_in_range(@items, other => other.square, 0, square_count)
  @next_id += 1
  @next_id - 1
}
