// Letters, their stamps, and the list of everything that could come out of the chute.
import json { Json }

// A letter is a question until it gets the reply stamp.
pub type Stamp = reply | red | blue
pub Stamp is Json

pub data Letter { is_reply: Bool = false, is_red: Bool = false, is_blue: Bool = false }

pub fn Letter.has(self, stamp: Stamp) -> Bool {
  match stamp {
    :reply => @is_reply
    :red => @is_red
    :blue => @is_blue
  }
}

pub fn Letter.stamped(self, stamp: Stamp) -> Letter {
  claim every other: Stamp { result.has(other) == (other == stamp or @has(other)) }

  match stamp {
    :reply => Letter { ..self, is_reply: true }
    :red => Letter { ..self, is_red: true }
    :blue => Letter { ..self, is_blue: true }
  }
}

// Whether this could come out of the chute, in a room where only `stamps` exist.
pub fn could_emerge(candidate: Letter?, stamps: [Stamp]) -> Bool {
  claim result == every stamp: Stamp {
    if candidate is some(found) and found.has(stamp) { stamps.has(stamp) }
  }

  letter = candidate else return true
  Stamp.all.all(stamp => stamps.has(stamp) or not letter.has(stamp))
}

// Everything that could come out of the chute, beginning with nothing at all.
pub fn candidates(stamps: [Stamp]) -> List<Letter?> {
  claim result.has(none) and result.all_distinct(candidate => candidate)
  claim every candidate: Letter? { result.has(candidate) == could_emerge(candidate, stamps) }

  everything: List<Letter?> = [
    none,
    Letter {},
    Letter { is_red: true },
    Letter { is_blue: true },
    Letter { is_red: true, is_blue: true },
    Letter { is_reply: true },
    Letter { is_reply: true, is_red: true },
    Letter { is_reply: true, is_blue: true },
    Letter { is_reply: true, is_red: true, is_blue: true },
  ]
  everything.filter(candidate => could_emerge(candidate, stamps))
}

// Gives words such as "a red reply", or "nothing".
pub fn describe(candidate: Letter?) -> Text {
  letter = candidate else return "nothing"
  kind = if letter.is_reply { "reply" } else { "question" }
  "a {colors(letter.is_red, letter.is_blue)} {kind}"
}

table colors(is_red: Bool, is_blue: Bool) -> Str {
  false | false => "plain"
  true  | false => "red"
  false | true  => "blue"
  true  | true  => "red and blue"
}
