// The lemmas by which a new Report meets its type's claims.
part of report

// The judge makes its own tries, and these are the same.
proof fn judge_agrees(room: Room, mailbags: [Mailbag], stamps: [Stamp], findings: [Finding]) {
  require every finding in findings { is_true_of(room, mailbags, finding) }
  require tries_each_once(findings, mailbags.size, stamps)
  claim judge(room, mailbags, stamps) == verdict_from(findings, mailbags.size)

  prove every index, mailbag in mailbags {
    every guess: Letter? {
      if could_emerge(guess, stamps) and fits(room, mailbag, guess) {
        any finding in findings {
          finding.mailbag == index
            and finding.fits()
            and (finding.trial.outcome == :filled) == fills(room, mailbag, guess)
        }
      }
    }
  }

  prove every index, mailbag in mailbags {
    has_history(findings, index) == inquiry.has_history(room, mailbag, stamps)
  }
}

proof fn consequences_were_tried(
  room: Room,
  mailbags: [Mailbag],
  stamps: [Stamp],
  findings: [Finding],
) {
  require every finding in findings { is_true_of(room, mailbags, finding) }
  require tries_each_once(findings, mailbags.size, stamps)
  require every mailbag in mailbags { inquiry.lists_all_stamps(stamps, room, mailbag) }
  claim every finding in findings { was_tried(findings, finding.mailbag, finding.trial.entered) }

  prove every finding in findings { could_emerge(finding.trial.entered, stamps) } by {
    inquiry.what_enters_could_emerge(room, mailbags[finding.mailbag], stamps, finding.trial.guess)
  }
}
