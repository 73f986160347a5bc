// A level is one of the twelve orders that come with the game. They're listed in levels.stet.
import ./machine { Machine }
import ./plan
import ./puzzle { Puzzle }
import ./wording { Prose, Title }

pub data Level {
  // Progress is saved under the id, so it must never change.
  key id: Text,
  title: Title,
  story: Prose,
  hint: Prose,
  // The fewest pieces that it's known to be possible with.
  par: Int,
  puzzle: Puzzle,
  // A plan that also has the pieces that are laid to begin with, which the player may move.
  head_start: Text? = none,
}

pub fn Level.first_machine(self) -> Machine {
  claim @puzzle.owns(result)

  if @head_start is some(layout) { @machine_from(layout) } else { @puzzle.empty_machine() }
}

pub fn Level.machine_from(self, layout: Str) -> Machine {
  var machine = @puzzle.empty_machine()
  for square, tile in plan.tiles_of(layout) {
    if tile == machine.fixtures[square] { continue }
    :piece(piece) = tile else panic("a plan moves a fixture")
    if machine.place(square, piece) is not none { panic("a plan has a piece that can't be laid") }
  }

  machine
}
