// What a level consists of. The levels themselves are in levels.stet.
import ./frame { Post }
import ./history { closing_tick }
import ./inquiry { Mailbag, Verdict, judge, lists_all_stamps }
import ./letter { Stamp, could_emerge }
import ./machine { Machine }
import ./plan
import ./room { Part, Room }

pub data Level {
  // Progress is saved under the id, so it must never change.
  key id: Text,
  title: Text,
  story: Text,
  hint: Text,
  // The stamps that exist in this room, whether or not it has a stamper for them.
  stamps: List<Stamp> = [],
  stock: List<Part> = [],
  mailbags: List<Mailbag>,
  // The fewest pieces that it's known to be possible with.
  par: Int,
  fixtures: Room,
  // A plan that also has the pieces that are laid to begin with, which the player may move.
  head_start: Text? = none,
}
  where mailbags.size > 0
    and leaves_no_stamp_out(stamps, mailbags, stock, fixtures)
    and mailbags.all(mailbag => is_timetable(mailbag.post))

// The slot takes one letter a tick, in the order listed, so no other post could come when the order
// slip says that it will.
fn is_timetable(post: [Post]) -> Bool {
  var earliest = 0
  for next in post {
    if not (earliest <= next.tick <= closing_tick) { return false }
    earliest = next.tick + 1
  }

  true
}

// If one were left out, a letter that a machine really can send back would never be tried.
fn leaves_no_stamp_out(
  stamps: [Stamp],
  mailbags: [Mailbag],
  stock: [Part],
  fixtures: Room,
) -> Bool {
  mailbags.all(mailbag => mailbag.post.all(post => could_emerge(post.letter, stamps)))
    and stock.all(part => adds_only(part, stamps))
    and fixtures.tiles.all(tile => if tile is :piece(piece) {
      adds_only(piece.part, stamps)
    } else {
      true
    })
}

fn adds_only(part: Part, stamps: [Stamp]) -> Bool {
  if part is :stamper(stamp) { stamps.has(stamp) } else { true }
}

// Whether the machine was built in this level's room, from its stock.
pub fn Level.owns(self, machine: Machine) -> Bool {
  machine.fixtures == @fixtures and machine.stock == @stock
}

// No machine that a player can build brings in a stamp that its level doesn't list.
pub proof fn stamps_suffice(level: Level, machine: Machine) {
  require level.owns(machine)
  claim every mailbag in level.mailbags { lists_all_stamps(level.stamps, machine.room(), mailbag) }
}

pub fn Level.empty_machine(self) -> Machine { Machine(@fixtures, @stock) }

pub fn Level.first_machine(self) -> Machine {
  claim @owns(result)

  if @head_start is some(layout) { @machine_from(layout) } else { @empty_machine() }
}

pub fn Level.machine_from(self, layout: Str) -> Machine {
  var machine = @empty_machine()
  for square, tile in plan.tiles_of(layout) {
    if tile == machine.fixtures.tiles[square] { continue }
    :piece(piece) = tile else panic("a plan moves a fixture")
    if machine.place(square, piece) is not none { panic("a plan has a piece that can't be laid") }
  }

  machine
}

pub fn Level.verdict_on(self, machine: Machine) -> Verdict {
  judge(machine.room(), @mailbags, @stamps)
}
