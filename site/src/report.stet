// What starting a machine found out, and which of its histories are worth playing.
import ./capitals { capitalized }
import ./history { History }
import ./inquiry { Mailbag, Trial, Verdict, fills, fits, is_faithful, judge, try_all }
import ./letter { Letter, Stamp, could_emerge, describe }
import ./machine { Machine }
import ./puzzle { Puzzle, stamps_suffice }
import ./room { Room }

part proofs/report

pub data Finding { mailbag: Int, trial: Trial }

pub type Report {
  pub readonly room: Room,
  pub readonly mailbags: List<Mailbag>,
  pub readonly verdict: Verdict,
  pub readonly findings: List<Finding>,
}
  // Each finding is what really comes of its guess, in this room and with its own mailbag.
  claim every finding in @findings { is_true_of(@room, @mailbags, finding) }
  // Whatever enters the chute in one try comes out of it in another.
  claim every finding in @findings { was_tried(@findings, finding.mailbag, finding.trial.entered) }
  claim @verdict == verdict_from(@findings, @mailbags.size)
  claim @mailbags.size > 0
    and every mailbag in 0..@mailbags.size { was_tried(@findings, mailbag, none) }

// A contradiction has two tracks. The upper one supposes the guess, and the lower one supposes
// whatever went into the chute on the upper.
pub type Track = upper | lower
pub data Scene { finding: Finding, track: Track = :upper }

pub fn Report.new(puzzle: Puzzle, machine: Machine) -> Report {
  require puzzle.owns(machine)
  claim result.room == puzzle.room_with(machine) and result.mailbags == puzzle.mailbags
  claim result.verdict == puzzle.verdict_on(machine)
  claim tries_each_once(result.findings, puzzle.mailbags.size, puzzle.stamps)
  claim never panics

  room = puzzle.room_with(machine)
  findings = findings_in(room, puzzle.mailbags, puzzle.stamps)
  proof stamps_suffice(puzzle, machine)
  proof consequences_were_tried(room, puzzle.mailbags, puzzle.stamps, findings)
  proof judge_agrees(room, puzzle.mailbags, puzzle.stamps, findings)
  Report { room, mailbags: puzzle.mailbags, verdict: puzzle.verdict_on(machine), findings }
}

fn findings_in(room: Room, mailbags: [Mailbag], stamps: [Stamp]) -> List<Finding> {
  claim every finding in result { is_true_of(room, mailbags, finding) }
  claim tries_each_once(result, mailbags.size, stamps)

  var findings = List<Finding>()
  for index, mailbag in mailbags {
    invariant every finding in findings { is_true_of(room, mailbags, finding) }

    // The mailbags before this one are done.
    invariant tries_each_once(findings, index, stamps)

    more = try_all(room, mailbag, stamps).map(trial => Finding { mailbag: index, trial })
    prove every guess: Letter? {
      if could_emerge(guess, stamps) { was_tried(more, index, guess) }
    }

    findings.append(more)
  }

  findings
}

// The verdict that a player would work out from the list.
spec fn verdict_from(findings: [Finding], mailbag_count: Size) -> Verdict {
  if any mailbag in 0..mailbag_count { not has_history(findings, mailbag) } { return :paradox }
  if any finding in findings { finding.trial.outcome is :unfilled(_) } {
    :unfilled
  } else {
    :solved
  }
}

// Each mailbag is tried once with everything that could emerge, and with nothing else.
spec fn tries_each_once(findings: [Finding], mailbag_count: Size, stamps: [Stamp]) -> Bool {
  (every finding in findings {
    finding.mailbag < mailbag_count and could_emerge(finding.trial.guess, stamps)
  })
    and findings.all_distinct(finding => (finding.mailbag, finding.trial.guess))
    and every mailbag in 0..mailbag_count {
      every guess: Letter? {
        if could_emerge(guess, stamps) { was_tried(findings, mailbag, guess) }
      }
    }
}

spec fn is_true_of(room: Room, mailbags: [Mailbag], finding: Finding) -> Bool {
  0 <= finding.mailbag < mailbags.size
    and is_faithful(room, mailbags[finding.mailbag], finding.trial)
}

spec fn was_tried(findings: [Finding], mailbag: Int, guess: Letter?) -> Bool {
  any finding in findings { finding.mailbag == mailbag and finding.trial.guess == guess }
}

fn has_history(findings: [Finding], mailbag: Int) -> Bool {
  findings.any(finding => finding.mailbag == mailbag and finding.fits())
}

pub fn Finding.fits(self) -> Bool { @trial.outcome != :contradiction }

pub fn Finding.scenes(self) -> List<Scene> {
  claim every scene in result { scene.finding == self }
  claim result.map(scene => scene.track)
    == if @fits() { [Track.upper] } else { [Track.upper, :lower] }

  upper = Scene { finding: self }
  if @fits() { [upper] } else { [upper, Scene { finding: self, track: :lower }] }
}

// This is every history that fits, with the failures first, or else the paradox.
pub fn Report.reel(self) -> List<Scene> {
  // Each history that fits is played once, and no other.
  claim if @verdict != :paradox {
    is_permutation(result.map(scene => scene.finding), @findings.filter(finding => finding.fits()))
      and every scene in result { scene.track == :upper }
  }

  claim every later in 1..result.size {
    if result[later - 1].finding.trial.outcome == :filled {
      result[later].finding.trial.outcome == :filled
    }
  }

  // A paradox is shown as both tracks of one try, from a mailbag that has no history.
  claim if @verdict == :paradox {
    any finding in @findings {
      not has_history(@findings, finding.mailbag)
        and result == [Scene { finding, track: :upper }, Scene { finding, track: :lower }]
    }
  }

  // A player always has something to watch, and it never seems to say the opposite of the verdict.
  claim result.size > 0 and every scene in result {
    @findings.has(scene.finding) and @history_of(scene).is_consistent() == (@verdict != :paradox)
  }

  claim never panics
  claim terminates

  if @paradox() is some(finding) { return finding.scenes() }
  fitting = @findings.filter(finding => finding.fits())
  fitting.sorted_by(finding => finding.trial.outcome == :filled).map(finding => Scene { finding })
}

// The day that's played for a scene.
pub fn Report.history_of(self, scene: Scene) -> History {
  require @findings.has(scene.finding)
  spec tried = scene.finding.trial
  claim result == History(@room, @mailbags[scene.finding.mailbag].post, result.emerged())
  claim match scene.track {
    :upper => result.emerged() == tried.guess and result.entered() == tried.entered
    :lower => result.emerged() == tried.entered
  }

  trial = scene.finding.trial
  guess = if scene.track == :upper { trial.guess } else { trial.entered }
  History(@room, @mailbags[scene.finding.mailbag].post, guess)
}

// Where no history fits, each guess leads to another, so following them ends up going round in a
// circle. This gives a guess on that circle.
fn Report.paradox(self) -> Finding? {
  claim (result is not none) == (@verdict == :paradox)
  claim if result is some(found) {
    @findings.has(found) and not has_history(@findings, found.mailbag)
  }

  var current = try @findings.first_where(finding => not has_history(@findings, finding.mailbag))
  var seen = List<Finding>()
  while not seen.has(current) {
    decreases @findings.size - seen.size

    // Following a guess never leaves its mailbag.
    invariant @findings.has(current) and not has_history(@findings, current.mailbag)

    seen.push(current)
    proof pigeonhole(seen, finding => finding, @findings)
    current = @consequence_of(current)
  }

  current
}

fn Report.consequence_of(self, cause: Finding) -> Finding {
  proved require @findings.has(cause)
  claim @findings.has(result)
    and result.mailbag == cause.mailbag
    and result.trial.guess == cause.trial.entered
  claim never panics

  @findings.first_where(
    other => other.mailbag == cause.mailbag and other.trial.guess == cause.trial.entered
  ) else panic("a letter entered the chute that wasn't tried")
}

pub fn Report.explanation(self) -> Text {
  if @paradox() is some(finding) {
    return "No history fits{@mailbag_note(finding)}. Whatever comes out of the chute, something else goes in."
  }

  count = @findings.count(finding => finding.fits())
  tally = capitalized(@tally())
  for finding in @findings {
    :unfilled(complaint) = finding.trial.outcome else continue
    return "{tally}, but the order fails when {describe(finding.trial.guess)} comes out"
      + "{@mailbag_note(finding)}. {complaint.sentence()}"
  }

  "{tally}, and {if count == 1 { "it" } else { "every one" }} fills the order."
}

// Only one mailbag comes on any day, so their histories aren't added up.
fn Report.tally(self) -> Text {
  counts = List.filled_by(@mailbags.size, mailbag => @tally_of(mailbag))
  if counts.size == 1 { return counts[0] }
  if counts.all(count => count == counts[0]) { return "{counts[0]} for each mailbag" }
  List.filled_by(counts.size, index => "{counts[index]} for mailbag {index + 1}").join(" and ")
}

fn Report.tally_of(self, mailbag: Int) -> Text {
  count = @findings.count(finding => finding.mailbag == mailbag and finding.fits())
  if count == 1 { "one history fits" } else { "{count} histories fit" }
}

fn Report.mailbag_note(self, finding: Finding) -> Text {
  if @findings.any(other => other.mailbag > 0) { " with mailbag {finding.mailbag + 1}" } else { "" }
}
