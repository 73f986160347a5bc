import ./helpers { plain, red }
import ./inquiry { Outcome }
import ./levels
import ./room { Piece }

fn played(report: Report) -> List<Text> {
  report.reel().map(scene => "{describe(scene.finding.trial.guess)}, {scene.track.name}")
}

test "a paradox is played on both of its tracks" {
  level = levels.all[4]
  report = Report(level, level.first_machine())
  expect played(report) == ["nothing, upper", "nothing, lower"]
  expect report.explanation()
    == "No history fits. Whatever comes out of the chute, something else goes in."
}

test "every history that fits is played, and those that fail come first" {
  level = levels.all[7]
  var machine = level.first_machine()
  _ = machine.place(23, Piece { part: :stamper(:blue), facing: :east })
  report = Report(level, machine)
  expect played(report) == [
    "nothing, upper", "a plain question, upper", "a blue question, upper",
    "a red question, upper", "a red and blue question, upper",
  ]
  expect report.explanation()
    == "5 histories fit, but the order fails when nothing comes out. "
      + "Tray A never gets a red and blue question."
}

fn leads_to(mailbag: Int, guess: Letter?, entered: Letter?) -> Finding {
  outcome: Outcome = if guess == entered { :filled } else { :contradiction }
  Finding { mailbag, trial: Trial { guess, entered, outcome } }
}

test "the paradox that's shown is the circle itself, in the mailbag that has it" {
  report = Report {
    verdict: :paradox,
    findings: [
      leads_to(0, none, plain), leads_to(0, plain, plain), leads_to(0, red, plain),
      leads_to(1, none, red), leads_to(1, plain, red), leads_to(1, red, plain),
    ],
  }

  expect played(report) == ["a red question, upper", "a red question, lower"]
  expect report.explanation().starts_with("No history fits with mailbag 2.")
}
