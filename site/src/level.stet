// What a level consists of. The levels themselves are in levels.stet.
import ./inquiry { Mailbag, Verdict, judge }
import ./letter { Stamp }
import ./machine { Machine }
import ./plan
import ./room { Part }

pub data Level {
  // Progress is saved under the id, so it must never change.
  key id: Text,
  title: Text,
  story: Text,
  hint: Text,
  // The stamps that exist in this room, whether or not it has a stamper for them.
  stamps: List<Stamp> = [],
  stock: List<Part> = [],
  mailbags: List<Mailbag>,
  // The fewest pieces that it's known to be possible with.
  par: Int,
  fixtures: Text,
  // A plan that also has the pieces that are laid to begin with, which the player may move.
  head_start: Text? = none,
} where mailbags.size > 0

pub fn Level.empty_machine(self) -> Machine { Machine(plan.room_of(@fixtures), @stock) }

pub fn Level.first_machine(self) -> Machine { @machine_from(@head_start else @fixtures) }

pub fn Level.machine_from(self, layout: Str) -> Machine {
  var machine = @empty_machine()
  for square, tile in plan.tiles_of(layout) {
    if tile == machine.fixtures.tiles[square] { continue }
    :piece(piece) = tile else panic("a plan moves a fixture")
    if machine.place(square, piece) is not none { panic("a plan has a piece that can't be laid") }
  }

  machine
}

pub fn Level.verdict_on(self, machine: Machine) -> Verdict {
  judge(machine.room(), @mailbags, @stamps)
}
