// What starting a machine found out, and which of its histories are worth playing.
import ./inquiry { Trial, Verdict, try_all }
import ./letter { Letter, describe }
import ./level { Level }
import ./machine { Machine }

pub data Finding { mailbag: Int, trial: Trial }
pub data Report { verdict: Verdict, findings: List<Finding> }

// A contradiction has two tracks. The upper one supposes the guess, and the lower one supposes
// whatever went into the chute on the upper.
pub type Track = upper | lower
pub data Scene { finding: Finding, track: Track = :upper }

pub fn Report.new(level: Level, machine: Machine) -> Report {
  room = machine.room()
  var findings = List<Finding>()
  for index, mailbag in level.mailbags {
    for trial in try_all(room, mailbag, level.stamps) {
      findings.push(Finding { mailbag: index, trial })
    }
  }

  Report { verdict: level.verdict_on(machine), findings }
}

pub fn Finding.fits(self) -> Bool { @trial.outcome != :contradiction }

pub fn Finding.scenes(self) -> List<Scene> {
  upper = Scene { finding: self }
  if @fits() { [upper] } else { [upper, Scene { finding: self, track: :lower }] }
}

// This is every history that fits, with the failures first, or else the paradox.
pub fn Report.reel(self) -> List<Scene> {
  if @paradox() is some(finding) { return finding.scenes() }
  fitting = @findings.filter(finding => finding.fits())
  fitting.sorted_by(finding => finding.trial.outcome == :filled).map(finding => Scene { finding })
}

// Where no history fits, each guess leads to another, so following them ends up going round in a
// circle. This gives a guess on that circle.
fn Report.paradox(self) -> Finding? {
  var current = try @findings.first_where(finding => not @has_history(finding.mailbag))
  var seen = List<Finding>()
  while not seen.has(current) {
    seen.push(current)
    current = @consequence_of(current)
  }

  current
}

fn Report.has_history(self, mailbag: Int) -> Bool {
  @findings.any(finding => finding.mailbag == mailbag and finding.fits())
}

fn Report.consequence_of(self, cause: Finding) -> Finding {
  @findings.first_where(
    other => other.mailbag == cause.mailbag and other.trial.guess == cause.trial.entered
  ) else panic("a letter entered the chute that wasn't tried")
}

pub fn Report.explanation(self) -> Text {
  if @paradox() is some(finding) {
    return "No history fits{@mailbag_note(finding)}. Whatever comes out of the chute, something else goes in."
  }

  count = @findings.count(finding => finding.fits())
  tally = if count == 1 { "One history fits" } else { "{count} histories fit" }
  for finding in @findings {
    :unfilled(complaint) = finding.trial.outcome else continue
    return "{tally}, but the order fails when {describe(finding.trial.guess)} comes out"
      + "{@mailbag_note(finding)}. {complaint.sentence()}"
  }

  "{tally}, and {if count == 1 { "it" } else { "every one" }} fills the order."
}

fn Report.mailbag_note(self, finding: Finding) -> Text {
  if @findings.any(other => other.mailbag > 0) { " with mailbag {finding.mailbag + 1}" } else { "" }
}
