// The player's machine and best score in each of the twelve. Their own orders are in the cabinet.
import json { Json }
import ./grid { Square }
import ./level { Level }
import ./machine { Machine, Pieces, is_allowed, readable_pieces }

// The maps are keyed by a level's id.
pub data Logbook is Json {
  // Only older saves have this. The open order's id now has a key of its own.
  open_level: Text = "",
  machines: Map<Text, Pieces> = Map(),
  fewest_pieces: Map<Text, Int> = Map(),
}

pub fn from_text(text: Str) -> Logbook? { json.try_decode<Logbook>(text) else salvage(text) }

// Each piece and each score is read by itself, so one that makes no sense doesn't spoil the rest.
fn salvage(text: Str) -> Logbook? {
  saved = json.parse(text) catch _ { return none }
  if saved.root().as_object() is none { return none }

  var book = Logbook { open_level: saved.at("open_level").as_text() else "" }
  for entry in saved.at("machines").as_object() else json.no_members {
    book.machines[entry.name] = readable_pieces(entry.value.as_list() else continue)
  }

  for entry in saved.at("fewest_pieces").as_object() else json.no_members {
    book.fewest_pieces[entry.name] = entry.value.as_int() else continue
  }

  book
}

// The saved pieces are laid again one by one, so any that break the level's rules are left out.
pub fn Logbook.machine_for(self, level: Level) -> Machine {
  claim level.puzzle.owns(result)

  // A machine that keeps to the rules comes back whole, with nothing added.
  claim if @machines.get(level.id) is some(saved)
      and is_allowed(level.puzzle.fixtures.tiles, level.puzzle.stock, saved) {
    every square: Square { result.pieces.get(square) == saved.get(square) }
  }

  pieces = @machines.get(level.id) else return level.first_machine()
  Machine.rebuilt(level.puzzle.fixtures.tiles, level.puzzle.stock, pieces)
}

pub fn Logbook.keep(edit self, level: Level, machine: Machine) {
  require level.puzzle.owns(machine)

  // The player gets back just what they built, and loses no other machine or score.
  claim every square: Square {
    if @machine_for(level) returns again { again.pieces.get(square) == machine.pieces.get(square) }
  }

  claim every id: Text { id == level.id or @machines.get(id) == old @machines.get(id) }
  claim identical(self, Logbook { ..old self, machines: @machines })

  @machines[level.id] = machine.pieces
}

// Marks the level as solved, if this machine solves it.
pub fn Logbook.credit(edit self, level: Level, machine: Machine) {
  require level.puzzle.owns(machine)
  claim if level.puzzle.verdict_on(machine) == :solved {
    @fewest_pieces.get(level.id) is some(count) and count <= machine.pieces.size
  } else {
    identical(self, old self)
  }

  // No player ever loses a solved level, or has a score replaced by a worse one.
  claim every id, before in old @fewest_pieces {
    @fewest_pieces.get(id) is some(now) and now <= before
  }

  // Nor do they get a score that they haven't earned, or lose a machine.
  claim every id, now in @fewest_pieces {
    now == old @fewest_pieces.get(id) or (id == level.id and now == machine.pieces.size)
  }

  claim identical(self, Logbook { ..old self, fewest_pieces: @fewest_pieces })

  if level.puzzle.verdict_on(machine) != :solved { return }
  count = machine.pieces.size
  @fewest_pieces[level.id] = min(count, @fewest_pieces.get(level.id) else count)
}
