// When two links hold the same order, as far as a player can tell.
import codec
import json { Json }
import sha256
import ./docket { Parcel }
import ./frame { Post }
import ./inquiry { Mailbag }
import ./letter { Stamp }
import ./room { Layout, Part, every_part }
import ./wording { Wording }

// All that shows of an order, with no trace of how its author went about entering it.
pub type Likeness {
  wording: Wording,
  par: Int,
  layout: Layout,
  stock: List<Int>,
  stamps: List<Bool>,
  mailbags: List<Mailbag>,
}

Likeness is Json

pub fn Likeness.of(parcel: Parcel) -> Likeness {
  draft = parcel.draft
  Likeness {
    wording: parcel.wording,
    par: parcel.solution.size,
    layout: draft.layout,
    stock: every_part.map(part => if part == :belt { 0 } else { draft.stock_of(part) }),
    stamps: Stamp.all.map(stamp => draft.has_stamp(stamp)),
    mailbags: draft.mailbags.map(mailbag => Mailbag { ..mailbag, post: canonical(mailbag.post) }),
  }
}

pub fn Likeness.fingerprint(self) -> Text { codec.hex(sha256.sha256(json.encode(self))) }

// Unlike `Draft.sorted_mailbags`, this breaks ties by the stamps, so that the same letters always
// give the same list, however they were entered.
fn canonical(post: [Post]) -> List<Post> { post.sorted_by(rank) }

fn rank(post: Post) -> (Int, Bool, Bool, Bool) {
  (post.tick, post.letter.is_reply, post.letter.is_red, post.letter.is_blue)
}

pub fn are_one_order(one: Parcel, other: Parcel) -> Bool {
  claim result == look_the_same(one, other)

  prove every mailbag in one.draft.mailbags {
    every rival in other.draft.mailbags {
      (canonical(mailbag.post) == canonical(rival.post)) == is_permutation(mailbag.post, rival.post)
    }
  } by {
    has_one_canonical_form(mailbag.post, rival.post)
  }

  Likeness.of(one) == Likeness.of(other)
}

proof fn has_one_canonical_form(one: [Post], other: [Post]) {
  claim (canonical(one) == canonical(other)) == is_permutation(one, other)

  if is_permutation(one, other) {
    permutation_sorted(canonical(one), canonical(other), (a, b) => rank(a) < rank(b))
  }
}

// The rule in README.md's words, for the claims. Belts are free, so a stock of them never shows.
pub spec fn look_the_same(one: Parcel, other: Parcel) -> Bool {
  one.wording == other.wording
    and one.solution.size == other.solution.size
    and one.draft.layout == other.draft.layout
    and (every part: Part {
      part == :belt
        or one.draft.stock.count(it => it == part) == other.draft.stock.count(it => it == part)
    })
    and (every stamp: Stamp { one.draft.has_stamp(stamp) == other.draft.has_stamp(stamp) })
    and one.draft.mailbags.size == other.draft.mailbags.size
    and every index, mailbag in one.draft.mailbags {
      mailbag.wishes == other.draft.mailbags[index].wishes
        and is_permutation(mailbag.post, other.draft.mailbags[index].post)
    }
}
