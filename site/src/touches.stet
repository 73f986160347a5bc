// The changes with which an author dresses an order, and which needn't cost it its par.
import ./draft { Draft }
import ./grid { square_count }
import ./inquiry { Mailbag }
import ./order { Wish }
import ./room { Tile, Tray, every_part }

// Whether all that differs is more stock, crates put down or cleared, and later deadlines. Whether
// a machine still solves the order is another matter.
pub fn is_touched_up(before: Draft, after: Draft) -> Bool {
  for square in 0..square_count {
    if without_crate(before.layout[square]) != without_crate(after.layout[square]) { return false }
  }

  if before.mailbags.size != after.mailbags.size { return false }
  for index, mailbag in before.mailbags {
    if not is_no_more_urgent(mailbag, after.mailbags[index]) { return false }
  }

  before.chosen_stamps == after.chosen_stamps
    and every_part.all(part => before.stock_of(part) <= after.stock_of(part))
}

fn without_crate(tile: Tile) -> Tile {
  if tile == :crate { :floor } else { tile }
}

fn is_no_more_urgent(before: Mailbag, after: Mailbag) -> Bool {
  before.post == after.post
    and Tray.all.all(tray => is_no_sooner(before.order.wish_for(tray), after.order.wish_for(tray)))
}

table is_no_sooner(before: Wish?, after: Wish?) -> Bool {
  none      | none      => true
  some(was) | some(now) => was.letter == now.letter and was.by_tick <= now.by_tick
  _         | _         => false
}
