// The start button, the verdict, and the list of what was tried.
import icons { Icon }
import ./capitals { capitalized }
import ./envelope { EnvelopeIcon }
import ./flaws { flaws_of }
import ./inquiry { Outcome, Verdict }
import ./letter { Letter, candidates, describe }
import ./levels
import ./open_order
import ./playback
import ./report { Finding, Report }
import ./workshop

pub view StartButton() {
  <button class="primary start" disabled={open_order.puzzle is none} on.click={playback.start()}>
    <Icon name={icons.power}/>
    "Start the machine"
  </button>
}

pub view VerdictCard() {
  <div class="verdict" role="status">
    if open_order.puzzle is none {
      <h2>"This order can’t be started"</h2>
      for index, flaw in flaws_of(open_order.draft) key index {
        <p class="unfilled">{flaw.sentence(open_order.draft.mailbags.size)}</p>
      }
    } else if playback.is_trying {
      <h2>"Trying each letter…"</h2>
    } else if playback.report is some(report) {
      <Ruling report={report}/>
    } else {
      <h2>"What will come out?"</h2>
      <p>
        "Whatever enters the chute at tick 10 comes out at tick 0. "
        "Each possibility below is tried, and fits only if the very same thing goes in."
      </p>
    }
  </div>
}

view Ruling(report: Report) {
  <h2 class="stamped {report.verdict.name}">{headline(report.verdict)}</h2>
  <p>{report.explanation()}</p>
  if report.verdict == :solved
      and open_order.level_index is some(index)
      and index + 1 < levels.all.size {
    // A tap on this can scroll the room under the finger, so double_click.stet has to guard it.
    <button data-guards-double-click="" on.click={open_level(index + 1)}>
      "Next order"
      <Icon name={icons.arrow_right}/>
    </button>
  }
}

// On a phone, the new order would otherwise be off the top of the screen.
fn open_level(index: Int) {
  workshop.open(levels.all[index].id)
  Window.scroll_into_view("order-slip")
}

table headline(verdict: Verdict) -> Str {
  :solved   => "Delivered"
  :paradox  => "Paradox"
  :unfilled => "Order not filled"
}

pub view Findings() {
  live revealed: List<Finding> = if playback.report is some(report) {
    report.findings[..playback.tried]
  } else {
    []
  }

  <section class="findings" aria-label="Histories">
    for mailbag in 0..open_order.draft.mailbags.size {
      <h3>
        <span>"Out"</span>
        <span>"In"</span>
        if open_order.draft.mailbags.size > 1 { "Mailbag {mailbag + 1}" } else { "History" }
      </h3>
      for guess in candidates(open_order.draft.stamps()) key describe(guess) {
        match @revealed.first_where(it => it.mailbag == mailbag and it.trial.guess == guess) {
          some(finding) => <TriedRow finding={finding}/>
          none => <UntriedRow guess={guess}/>
        }
      }
    }
  </section>
}

view UntriedRow(guess: Letter?) {
  <div class="finding untried">
    <EnvelopeIcon contents={guess}/>
    <span class="outcome">{capitalized(describe(guess))}</span>
  </div>
}

view TriedRow(finding: Finding) {
  live trial = finding.trial
  live letters = "{capitalized(describe(@trial.guess))} out, {describe(@trial.entered)} in"

  <button
    class="plain finding"
    class.solved={@trial.outcome == :filled}
    class.unfilled={@trial.outcome is :unfilled(_)}
    aria-label="{@letters}: {summary(@trial.outcome)}"
    aria-pressed={playback.scene?.finding == finding}
    data-tip={@letters}
    on.click={playback.play(finding.scenes())}
  >
    <EnvelopeIcon contents={@trial.guess}/>
    <b class.paradox={not finding.fits()}>
      if finding.fits() { "=" } else { "≠" }
    </b>
    <EnvelopeIcon contents={@trial.entered}/>
    <span class="outcome">{summary(@trial.outcome)}</span>
  </button>
}

table summary(outcome: Outcome) -> Str {
  :contradiction => "Contradiction"
  :filled        => "Fits, and delivers"
  :unfilled(_)   => "Fits, but fails the order"
}
