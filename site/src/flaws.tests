import ./early_bird
import ./helpers { at, plain, red }
import ./levels
import ./report { Report }
import ./room { Tile }
import ./samples
import ./wishes { Wish, Wishes }

fn said_of(draft: Draft) -> List<Text> {
  expect (puzzle_of(draft) is none) == not flaws_of(draft).is_empty()
  flaws_of(draft).map(flaw => flaw.sentence(draft.mailbags.size))
}

test "a draft of each of the twelve makes that very puzzle" {
  for level in levels.all {
    expect puzzle_of(Draft.from_puzzle(level.puzzle)) == level.puzzle
  }
}

test "an order needs a slot and a chute" {
  var draft = early_bird.draft()
  draft.put(18, :floor)
  expect said_of(draft) == ["There’s no post slot."]
  draft.put(21, :crate)
  expect said_of(draft) == ["There’s no post slot.", "There’s no chute."]
}

test "the chute can't face a crate, the slot or a wall" {
  (square, tile) = each((22, Tile.crate), (22, Tile.slot(:north)), (26, Tile.chute(:east)))
  var draft = early_bird.draft()
  draft.put(square, tile)
  expect said_of(draft) == ["The chute has no way out."]
}

test "each of a mailbag's flaws is listed, and two mailbags may use the same tick" {
  var draft = early_bird.draft()
  draft.mailbags.push(Mailbag { post: [at(5, plain)], wishes: Wishes {} })
  expect said_of(draft).is_empty()
  draft.mailbags[1] = Mailbag {
    post: [at(16, plain), at(0, plain), at(16, plain)],
    wishes: Wishes { b: Wish { letter: red, by_tick: 0 } },
  }

  expect said_of(draft) == [
    "Mailbag 2: Two letters are due at tick 16.",
    "Mailbag 2: A letter is wanted in tray B, which is missing.",
    "Mailbag 2: Tray B wants the red stamp, which doesn’t exist.",
  ]
}

test "in any draft that can be started, whatever enters the chute is tried" (seed: u32) {
  (draft, pieces) = samples.written(seed)
  puzzle = puzzle_of(draft) else return
  findings = Report(puzzle, draft.machine_of(pieces)).findings
  for cause in findings {
    expect findings.any(it => it.mailbag == cause.mailbag and it.trial.guess == cause.trial.entered)
  }
}
