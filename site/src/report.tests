import ./frame { Post }
import ./helpers { at, plain, red, room_with }
import ./levels
import ./room { Piece }
import ./wishes { Wishes }

fn played(report: Report) -> List<Text> {
  report.reel().map(scene => "{describe(scene.finding.trial.guess)}, {scene.track.name}")
}

test "a paradox is played on both of its tracks" {
  level = levels.all[4]
  report = Report(level.puzzle, level.first_machine())
  expect played(report) == ["nothing, upper", "nothing, lower"]
  expect report.explanation()
    == "No history fits. Whatever comes out of the chute, something else goes in."
}

test "every history that fits is played, and those that fail come first" {
  level = levels.all[7]
  var machine = level.first_machine()
  _ = machine.place(23, Piece { part: :stamper(:blue), facing: :east })
  report = Report(level.puzzle, machine)
  expect played(report) == [
    "nothing, upper", "a plain question, upper", "a blue question, upper",
    "a red question, upper", "a red and blue question, upper",
  ]
  expect report.explanation()
    == "5 histories fit, but the order fails when nothing comes out. "
      + "Tray A never gets a red and blue question."
}

test "the paradox that's shown is the circle itself, in the mailbag that has it" {
  // A red letter that emerges is dropped, and a plain one is stamped red and beats the post back
  // in.
  puzzle = Puzzle {
    stamps: [:red],
    mailbags: [
      Mailbag { post: [], wishes: Wishes {} },
      Mailbag { post: [at(0, plain)], wishes: Wishes {} },
    ],
    fixtures: room_with("""
      .. .. .. .. .. .. .. .. ..
      P> -> C> r^ -v .. .. .. ..
      .. .. -^ R< -<
      """),
  }

  report = Report(puzzle, puzzle.empty_machine())
  expect report.findings.map(finding => finding.trial.entered)
    == [none, red, none, plain, red, plain]
  expect played(report) == ["a plain question, upper", "a plain question, lower"]
  expect report.reel().all(scene => scene.finding.mailbag == 1)
  expect report.explanation().starts_with("No history fits with mailbag 2.")
}

test "a paradox's lower track begins with what went in on the upper" {
  level = levels.all[4]
  report = Report(level.puzzle, level.first_machine())
  histories = report.reel().map(scene => report.history_of(scene))
  expect histories.map(day => day.emerged()) == [none, plain]
  expect histories.map(day => day.entered()) == [plain, none]
}

test "an order that fails with only the second mailbag says so, and plays that one first" {
  level = levels.all[5]
  report = Report(level.puzzle, level.machine_from("""
    ## .. .. .. .. .. .. .. ##
    .. .. .. .. Cv .. .. .. ..
    .. P> -> r^ -v .. TB .. ..
    .. .. .. .. -v .. .. .. ..
    ## ## .. .. TA .. .. .. ##
    """))
  expect report.reel().map(scene => scene.finding.mailbag) == [1, 0]
  expect report.explanation()
    == "One history fits for each mailbag, but the order fails when nothing comes out "
      + "with mailbag 2. Tray A gets a plain question at tick 5, but should stay empty."
}

test "the histories that fit are counted for each mailbag" {
  // Whatever emerges goes round and back in. If nothing does, any post takes its place.
  quiet: List<Post> = []
  busy: List<Post> = [at(0, plain)]
  (first, second, tally) = each(
    (quiet, quiet, "2 histories fit for each mailbag"),
    (busy, busy, "One history fits for each mailbag"),
    (quiet, busy, "2 histories fit for mailbag 1 and one history fits for mailbag 2"),
    (busy, quiet, "One history fits for mailbag 1 and 2 histories fit for mailbag 2"),
  )
  puzzle = Puzzle {
    mailbags: [
      Mailbag { post: first, wishes: Wishes {} },
      Mailbag { post: second, wishes: Wishes {} },
    ],
    fixtures: room_with("""
      P> -> C> -v .. .. .. .. ..
      .. .. -^ -<
      """),
  }

  expect Report(puzzle, puzzle.empty_machine()).explanation()
    == "{tally}, and every one fills the order."
}
