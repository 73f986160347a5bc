// An order as the judge sees it. Only a Puzzle can be started, wherever it came from.
import ./frame { Post }
import ./grid { square_count }
import ./history { closing_tick }
import ./inquiry { Mailbag, Verdict, judge, lists_all_stamps }
import ./letter { Stamp, could_emerge }
import ./machine { Machine }
import ./room { Part, Room }

pub data Puzzle {
  // The stamps that exist in this room, whether or not it has a stamper for them.
  stamps: List<Stamp> = [],
  stock: List<Part> = [],
  mailbags: List<Mailbag>,
  fixtures: Room,
}
  where mailbags.size > 0
    and leaves_no_stamp_out(stamps, mailbags, stock, fixtures)
    and mailbags.all(mailbag => is_timetable(mailbag.post))

// The slot takes one letter a tick, in the order listed, so no other post could come when the order
// slip says that it will.
fn is_timetable(post: [Post]) -> Bool {
  var earliest = 0
  for next in post {
    if not (earliest <= next.tick <= closing_tick) { return false }
    earliest = next.tick + 1
  }

  true
}

// If one were left out, a letter that a machine really can send back would never be tried.
fn leaves_no_stamp_out(
  stamps: [Stamp],
  mailbags: [Mailbag],
  stock: [Part],
  fixtures: Room,
) -> Bool {
  mailbags.all(mailbag => mailbag.post.all(post => could_emerge(post.letter, stamps)))
    and stock.all(part => adds_only(part, stamps))
    and fixtures.tiles.all(tile => if tile is :piece(piece) {
      adds_only(piece.part, stamps)
    } else {
      true
    })
}

fn adds_only(part: Part, stamps: [Stamp]) -> Bool {
  if part is :stamper(stamp) { stamps.has(stamp) } else { true }
}

// Whether the machine was built in this puzzle's room, from its stock.
pub fn Puzzle.owns(self, machine: Machine) -> Bool {
  machine.fixtures == @fixtures.tiles and machine.stock == @stock
}

// No machine that a player can build brings in a stamp that its puzzle doesn't list.
pub proof fn stamps_suffice(puzzle: Puzzle, machine: Machine) {
  require puzzle.owns(machine)
  claim every mailbag in puzzle.mailbags {
    lists_all_stamps(puzzle.stamps, puzzle.room_with(machine), mailbag)
  }
}

pub fn Puzzle.empty_machine(self) -> Machine { Machine(@fixtures.tiles, @stock) }

// The room with the player's pieces in it.
pub fn Puzzle.room_with(self, machine: Machine) -> Room {
  require @owns(machine)
  claim every square in 0..square_count { result.tiles[square] == machine.tile_at(square) }

  var room = @fixtures
  for square in 0..square_count {
    if machine.pieces.get(square) is some(piece) { room.install(square, piece) }
  }

  room
}

pub fn Puzzle.verdict_on(self, machine: Machine) -> Verdict {
  require @owns(machine)

  judge(@room_with(machine), @mailbags, @stamps)
}
