// Tries every letter that could come out of the chute, and decides whether a machine works.
import bytes { Bytes }
import json { Json }
import ./frame { Post }
import ./history { History }
import ./letter { Letter, Stamp, candidates, could_emerge }
import ./origins { has_stamper }
import ./room { Room, Tray }
import ./wishes { Complaint, Wishes, is_served }

// One way that the day's post might turn out, and what's to be delivered if it does.
pub data Mailbag { post: List<Post>, wishes: Wishes }

// Saves and links have always called the wishes "order", and a received order's id depends on that.
pub Mailbag is Json { wishes as "order" }
pub Mailbag is Bytes { wishes as "order" }

pub type Outcome = contradiction | filled | unfilled(Complaint)
pub data Trial { guess: Letter?, entered: Letter?, outcome: Outcome }
pub type Verdict = solved | paradox | unfilled

pub fn try_guess(room: Room, mailbag: Mailbag, guess: Letter?) -> Trial {
  claim result.guess == guess and is_faithful(room, mailbag, result)
  claim (result.outcome != :contradiction) == fits(room, mailbag, guess)
  claim (result.outcome == :filled) == (fits(room, mailbag, guess) and fills(room, mailbag, guess))

  // No order counts as filled if a player could watch a second letter land, or an unwanted one.
  claim if result.outcome == :filled {
    every tray: Tray {
      History(room, mailbag.post, guess).letters_seen_in(tray)
        == if mailbag.wishes.wish_for(tray) is none { 0 } else { 1 }
    }
  }

  history = History(room, mailbag.post, guess)
  outcome: Outcome = if not history.is_consistent() {
    :contradiction
  } else if mailbag.wishes.complaint(history.deliveries()) is some(complaint) {
    :unfilled(complaint)
  } else {
    :filled
  }

  Trial { guess, entered: history.entered(), outcome }
}

pub proof fn what_enters_could_emerge(
  room: Room,
  mailbag: Mailbag,
  stamps: [Stamp],
  guess: Letter?,
) {
  require lists_all_stamps(stamps, room, mailbag) and could_emerge(guess, stamps)
  claim could_emerge(History(room, mailbag.post, guess).entered(), stamps)
}

pub fn try_all(room: Room, mailbag: Mailbag, stamps: [Stamp]) -> List<Trial> {
  claim result.map(trial => trial.guess) == candidates(stamps)
  claim every trial in result { is_faithful(room, mailbag, trial) }

  // Whatever enters the chute in one try comes out of it in another.
  claim if lists_all_stamps(stamps, room, mailbag) {
    every trial in result {
      any other in result { other.guess == trial.entered }
    }
  }

  candidates(stamps).map(guess => try_guess(room, mailbag, guess))
}

pub fn judge(room: Room, mailbags: [Mailbag], stamps: [Stamp]) -> Verdict {
  // An order is solved just when, for each mailbag, a consistent history exists and all of them
  // fill it.
  claim (result == :solved) == every mailbag in mailbags {
    has_history(room, mailbag, stamps) and every guess: Letter? {
      if could_emerge(guess, stamps) and fits(room, mailbag, guess) { fills(room, mailbag, guess) }
    }
  }

  claim (result == :paradox) == any mailbag in mailbags { not has_history(room, mailbag, stamps) }

  // Nobody is congratulated on a machine that could leave the chute idle and the order unfilled.
  claim every mailbag in mailbags {
    if result == :solved and History(room, mailbag.post, none).entered() is none {
      fills(room, mailbag, none)
    }
  }

  verdicts = mailbags.map(mailbag => judge_mailbag(room, mailbag, stamps))
  if verdicts.has(:paradox) { return :paradox }
  if verdicts.has(:unfilled) { :unfilled } else { :solved }
}

fn judge_mailbag(room: Room, mailbag: Mailbag, stamps: [Stamp]) -> Verdict {
  claim (result == :paradox) == not has_history(room, mailbag, stamps)
  claim (result == :unfilled) == any guess: Letter? {
    could_emerge(guess, stamps) and fits(room, mailbag, guess) and not fills(room, mailbag, guess)
  }

  guesses = candidates(stamps)
  var verdict = Verdict.paradox
  for at, guess in guesses {
    invariant (verdict == :paradox) == every i in 0..at { not fits(room, mailbag, guesses[i]) }
    invariant verdict != :unfilled and every i in 0..at {
      if fits(room, mailbag, guesses[i]) { fills(room, mailbag, guesses[i]) }
    }

    match try_guess(room, mailbag, guess).outcome {
      :contradiction => {}
      :filled => verdict = :solved
      :unfilled(_) => return :unfilled
    }
  }

  verdict
}

// The trial says just what comes of running the day with its guess.
pub spec fn is_faithful(room: Room, mailbag: Mailbag, trial: Trial) -> Bool {
  trial.entered == History(room, mailbag.post, trial.guess).entered()
    and (trial.outcome != :contradiction) == (trial.entered == trial.guess)
    and match trial.outcome {
      :contradiction => true
      :filled => fills(room, mailbag, trial.guess)
      :unfilled(complaint) => not fills(room, mailbag, trial.guess)
        and mailbag.wishes.complaint(History(room, mailbag.post, trial.guess).deliveries())
          == complaint
    }
}

// What goes into the chute is the very thing that was guessed to come out.
pub spec fn fits(room: Room, mailbag: Mailbag, guess: Letter?) -> Bool {
  History(room, mailbag.post, guess).entered() == guess
}

pub spec fn fills(room: Room, mailbag: Mailbag, guess: Letter?) -> Bool {
  deliveries = History(room, mailbag.post, guess).deliveries()
  is_served(:a, mailbag.wishes.a, deliveries) and is_served(:b, mailbag.wishes.b, deliveries)
}

pub spec fn has_history(room: Room, mailbag: Mailbag, stamps: [Stamp]) -> Bool {
  any guess: Letter? { could_emerge(guess, stamps) and fits(room, mailbag, guess) }
}

// These stamps include all that the post has, and all that the room can add.
pub spec fn lists_all_stamps(stamps: [Stamp], room: Room, mailbag: Mailbag) -> Bool {
  every stamp: Stamp {
    if has_stamper(room, stamp) or any post in mailbag.post { post.letter.has(stamp) } {
      stamps.has(stamp)
    }
  }
}
