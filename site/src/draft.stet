// An order's terms as their author has them. They keep to the limits, but may be unfinished.
import json { Json }
import ./grid { Square, square_count }
import ./history { closing_tick }
import ./inquiry { Mailbag }
import ./letter { Stamp, could_emerge }
import ./machine { Machine, Pieces }
import ./puzzle { Puzzle }
import ./room { Layout, Part, Tile, Tray, every_part }

pub const max_stock = 4
pub const max_letters = 4
pub const max_mailbags = 2

// The limits are tested wherever a Draft is read, whether from a save or from a link.
pub data Draft is Json {
  layout: Layout,
  stock: List<Part> = [],
  // These have been switched on. Others may exist too, for as long as they're needed.
  chosen_stamps: List<Stamp> = [],
  // Their letters are in the order that they were entered.
  mailbags: List<Mailbag>,
}
  where has_no_twins(layout)
    and every_part.all(part => stock.count(other => other == part) <= max_stock)
    and chosen_stamps.size <= Stamp.all.size
    and 1 <= mailbags.size <= max_mailbags
    and mailbags.all(is_within_limits)

fn has_no_twins(layout: Layout) -> Bool {
  layout.all(tile => not is_unique(tile) or layout.count(other => are_alike(tile, other)) == 1)
}

fn is_within_limits(mailbag: Mailbag) -> Bool {
  mailbag.post.size <= max_letters
    and mailbag.post.all(post => 0 <= post.tick <= closing_tick)
    and Tray.all.all(tray => match mailbag.wishes.wish_for(tray) {
      some(wish) => 0 <= wish.by_tick <= closing_tick
      none => true
    })
}

pub fn is_unique(tile: Tile) -> Bool { tile is :slot(_) | :chute(_) | :tray(_) }

// Whether they're the same thing, whichever way each faces.
pub fn are_alike(one: Tile, other: Tile) -> Bool { one.turned_to(:east) == other.turned_to(:east) }

pub fn Draft.from_puzzle(puzzle: Puzzle) -> Draft {
  Draft {
    layout: puzzle.fixtures.tiles,
    stock: puzzle.stock,
    chosen_stamps: puzzle.stamps,
    mailbags: puzzle.mailbags,
  }
}

// Puts a tile in place of what's there. The slot, the chute or a tray moves from where it was.
pub fn Draft.put(edit self, square: Square, tile: Tile) {
  var layout = @layout
  for other in 0..square_count {
    if is_unique(tile) and are_alike(tile, layout[other]) { layout[other] = :floor }
  }

  layout[square] = tile
  @layout = layout
}

pub fn Draft.stock_of(self, part: Part) -> Int { @stock.count(other => other == part) }

pub fn Draft.set_stock(edit self, part: Part, count: Int) {
  require 0 <= count <= max_stock

  if count == @stock_of(part) { return }
  @stock = @stock.filter(other => other != part) + List.filled(count, part)
}

pub fn Draft.switch_stamp(edit self, stamp: Stamp, is_on: Bool) {
  @chosen_stamps =
    Stamp.all.filter(other => if other == stamp { is_on } else { @chosen_stamps.has(other) })
}

// Whether it's on any post, or its stamper is stocked or bolted.
pub fn Draft.needs(self, stamp: Stamp) -> Bool {
  @mailbags.any(mailbag => mailbag.post.any(post => post.letter.has(stamp)))
    or @stock.has(:stamper(stamp))
    or @layout.any(tile => tile is :piece(piece) and piece.part == :stamper(stamp))
}

pub fn Draft.has_stamp(self, stamp: Stamp) -> Bool { @chosen_stamps.has(stamp) or @needs(stamp) }

pub fn Draft.stamps(self) -> List<Stamp> {
  // Whatever the author switches off, no stamp that could reach the chute is left out.
  claim every mailbag in @mailbags {
    every post in mailbag.post { could_emerge(post.letter, result) }
  }

  claim every part in @stock {
    if part is :stamper(stamp) { result.has(stamp) }
  }

  claim every tile in @layout {
    if tile is :piece(piece) and piece.part is :stamper(stamp) { result.has(stamp) }
  }

  Stamp.all.filter(stamp => @has_stamp(stamp))
}

// The mailbags, with their letters in the order that they come. If an unfinished order has two at
// one tick, the slip lists them as they were entered, so this doesn't sort as likeness.stet does.
pub fn Draft.sorted_mailbags(self) -> List<Mailbag> {
  claim result.size == @mailbags.size and every index, mailbag in @mailbags {
    result[index].wishes == mailbag.wishes and is_permutation(result[index].post, mailbag.post)
  }

  @mailbags.map(mailbag => Mailbag { ..mailbag, post: mailbag.post.sorted_by(post => post.tick) })
}

// A machine of as many of these pieces as are allowed here.
pub fn Draft.machine_of(self, pieces: Pieces) -> Machine {
  Machine.rebuilt(@layout, @stock, pieces)
}
