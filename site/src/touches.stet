// The changes with which an author dresses an order, and which needn't cost it its par.
import ./draft { Draft }
import ./grid { Square, square_count }
import ./inquiry { Mailbag }
import ./machine { Pieces }
import ./room { Part, Tile, Tray, every_part }
import ./wishes { Wish }

// Whether all that differs is more stock, crates put down or cleared, and later deadlines. Whether
// a machine still solves the order is another matter.
pub fn is_touched_up(before: Draft, after: Draft) -> Bool {
  claim result == are_finishing_touches(before, after, Pieces())

  for square in 0..square_count {
    if without_crate(before.layout[square]) != without_crate(after.layout[square]) { return false }
  }

  if before.mailbags.size != after.mailbags.size { return false }
  for index, mailbag in before.mailbags {
    if not is_no_more_urgent(mailbag, after.mailbags[index]) { return false }
  }

  before.chosen_stamps == after.chosen_stamps
    and every_part.all(part => before.stock_of(part) <= after.stock_of(part))
}

fn without_crate(tile: Tile) -> Tile {
  if tile == :crate { :floor } else { tile }
}

fn is_no_more_urgent(before: Mailbag, after: Mailbag) -> Bool {
  before.post == after.post
    and Tray.all.all(
      tray => is_no_sooner(before.wishes.wish_for(tray), after.wishes.wish_for(tray))
    )
}

table is_no_sooner(before: Wish?, after: Wish?) -> Bool {
  none      | none      => true
  some(was) | some(now) => was.letter == now.letter and was.by_tick <= now.by_tick
  _         | _         => false
}

// The rule in README.md's words, for the claims. `solution` is the machine that made the par.
pub spec fn are_finishing_touches(before: Draft, after: Draft, solution: Pieces) -> Bool {
  (every part: Part {
    after.stock.count(other => other == part) >= before.stock.count(other => other == part)
  })
    and (every square: Square {
      match (before.layout[square], after.layout[square]) {
        (:floor, :crate) => not solution.has(square)
        (:crate, :floor) => true
        (was, now) => was == now
      }
    })
    and after.chosen_stamps == before.chosen_stamps
    and after.mailbags.size == before.mailbags.size
    and every index, mailbag in before.mailbags {
      after.mailbags[index].post == mailbag.post
        and is_same_or_later(mailbag.wishes.a, after.mailbags[index].wishes.a)
        and is_same_or_later(mailbag.wishes.b, after.mailbags[index].wishes.b)
    }
}

spec fn is_same_or_later(before: Wish?, after: Wish?) -> Bool {
  was = before else return after is none
  after is some(now) and now.letter == was.letter and now.by_tick >= was.by_tick
}
