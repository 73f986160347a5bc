// When two links hold the same order, as far as a player can tell.
import ./docket { Parcel }
import ./letter { Stamp }
import ./room { Part }

// The rule in README.md's words, for the claims. Belts are free, so a stock of them never shows.
pub spec fn look_the_same(one: Parcel, other: Parcel) -> Bool {
  one.wording == other.wording
    and one.solution.size == other.solution.size
    and one.draft.layout == other.draft.layout
    and (every part: Part {
      part == :belt
        or one.draft.stock.count(it => it == part) == other.draft.stock.count(it => it == part)
    })
    and (every stamp: Stamp { one.draft.has_stamp(stamp) == other.draft.has_stamp(stamp) })
    and one.draft.mailbags.size == other.draft.mailbags.size
    and every index, mailbag in one.draft.mailbags {
      mailbag.order == other.draft.mailbags[index].order
        and is_permutation(mailbag.post, other.draft.mailbags[index].post)
    }
}
