// Any order as the page shows it, whether it's one of the twelve or one of the player's own.
// "The code" in README.md says how this relates to an order's other shapes.
import ./docket { Docket }
import ./draft { Draft }
import ./level { Level }
import ./logbook { Logbook }
import ./machine { Machine }
import ./wording { Wording }

pub data Sheet {
  wording: Wording,
  draft: Draft,
  par: Int?,
  best: Int?,
  first_machine: Machine,
  saved_machine: Machine,
}

pub fn Sheet.of_level(level: Level, book: Logbook) -> Sheet {
  Sheet {
    wording: Wording { title: level.title, story: level.story, hint: level.hint },
    draft: Draft.from_puzzle(level.puzzle),
    par: level.par,
    best: book.fewest_pieces.get(level.id),
    first_machine: level.first_machine(),
    saved_machine: book.machine_for(level),
  }
}

pub fn Sheet.of_docket(docket: Docket) -> Sheet {
  Sheet {
    wording: docket.wording,
    draft: docket.draft,
    par: docket.par(),
    best: docket.best(),
    first_machine: docket.draft.machine_of(Map()),
    saved_machine: docket.machine(),
  }
}
