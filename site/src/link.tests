import bytes { Bytes }
import ./early_bird
import ./helpers { at, plain }
import ./inquiry { Mailbag }
import ./machine { Pieces }
import ./room { Layout, Part }
import ./samples
import ./wishes { Wish, Wishes }
import ./wording { Wording }

test "a link opens as just the order that was sent" (wording: Wording, seed: u32) {
  (draft, pieces) = samples.written(seed)
  parcel = Parcel { wording, draft, solution: draft.machine_of(pieces).pieces }
  if solves(draft, parcel.solution) {
    expect read(write(parcel)) == parcel
  } else {
    expect read(write(parcel)) fails :beyond_limits | :unsolved
  }
}

test "an order that takes no pieces can be sent" {
  var parcel = Parcel { ..early_bird.parcel(), solution: Pieces() }
  parcel.draft.mailbags[0].wishes = Wishes {}
  expect read(write(parcel)) == parcel
}

test "a link that's cut off anywhere, or has any character changed, is damaged" {
  text = write(early_bird.parcel())
  for cut in 0..text.size {
    expect read(text[..cut]) fails LinkRefusal.damaged
    for slip in ["A", "z", "é"] {
      changed = "{text[..cut]}{slip}{text[cut + 1..]}"
      if changed != text { expect read(changed) fails LinkRefusal.damaged }
    }
  }
}

test "a link that's forged to have a par of 2, or a deadline of tick 1, is refused" {
  var parcel = early_bird.parcel()
  if each(true, false) {
    parcel.solution.swap_remove(each(19, 20, 22))
  } else {
    parcel.draft.mailbags[0].wishes.a = Wish { letter: plain, by_tick: 1 }
  }

  expect read(write(parcel)) fails LinkRefusal.unsolved
}

// These are written as a Parcel is, but have none of its limits.
data LooseWording { title: Text = "Early Bird", story: Text = "", hint: Text = "" }
data LooseDraft { layout: Layout, stock: List<Part> = [], mailbags: List<Mailbag> }
data Forgery is Bytes { wording: LooseWording, draft: LooseDraft, solution: Pieces }

test "a link that breaks any limit is refused, though its machine would deliver" {
  honest = early_bird.parcel()
  var wording = LooseWording {}
  var draft = LooseDraft { layout: honest.draft.layout, mailbags: honest.draft.mailbags }
  expect read(sealed(bytes.encode(Forgery { wording, draft, solution: honest.solution }))) == honest
  match each(0..=15) {
    0 => wording.title = ""
    1 => wording.title = "x".repeat(61)
    2 => wording.story = "x".repeat(401)
    3 => wording.hint = "x".repeat(401)
    4 => draft.layout[44] = :slot(:north)
    5 => draft.layout[44] = :chute(:north)
    6 => draft.layout[44] = :tray(:a)
    7 => draft.stock = List.filled(5, Part.copier)
    8 => draft.mailbags = []
    9 => draft.mailbags = List.filled(3, draft.mailbags[0])
    10 => draft.mailbags[0].post = [5, 11, 12, 13, 14].map(tick => at(tick, plain))
    11 => draft.mailbags[0].post.push(at(17, plain))
    12 => draft.mailbags[0].post.push(at(-1, plain))
    13 => draft.mailbags[0].post.push(at(5, plain))
    14 => draft.mailbags[0].wishes.a = Wish { letter: plain, by_tick: 17 }
    else => draft.layout[..2].fill(:tray(:b))
  }

  expect read(sealed(bytes.encode(Forgery {
    wording,
    draft,
    solution: honest.solution,
  }))) fails LinkRefusal.beyond_limits
}

test "a link that was sent by the first version still opens, and is still written so" {
  text = "Wb1A-YP6MGhOs_eE6jmZQbesPrZgYKECu2Ogc4LpyiDN4IJgRTm1AoNqDtsgWaUAAAChAvJrObUFg2oO"
    + "2yBZpQAAAHgtwPq0wPq0wPq0wPq0wPq0wPq0wPq0wPq0wPq0wPq0wPq0wPq0wPq0wPq0wPq0wPq0wPq0"
    + "wPq0weQ3wG9ywPq0wPq0wZB5wG9ywPq0wa3IwCDNwPq0wPq0wPq0wPq0wPq0wPq0wPq0wPq0wPq0wPq0"
    + "wPq0wPq0wPq0wPq0wPq0wPq0wPq0wPq0wPq0wPq0wPq0ZhOCbEof28C-qMBvchSCbEof28C-qMBvchaC"
    + "bEof28C-qMBvcoNsLVUvcEJKRWFybHkgQmlyZEBA"
  expect read(text) == early_bird.parcel() and write(early_bird.parcel()) == text
}
