// What keeps a draft from being started, and the puzzle that it makes once nothing does.
import ./draft { Draft }
import ./grid { Square }
import ./inquiry { Mailbag }
import ./letter { Stamp }
import ./puzzle { Puzzle }
import ./room { Layout, Room, Tray, has_way_out }

pub type Flaw = no_slot | no_chute | no_way_out | in_mailbag(index: Int, MailbagFlaw)
pub type MailbagFlaw = shared_tick(Int) | missing_tray(Tray) | missing_stamp(Tray, Stamp)

pub fn flaws_of(draft: Draft) -> List<Flaw> {
  claim result.is_empty() == is_finished(draft)

  var flaws = layout_flaws(draft.layout)
  for index, mailbag in draft.mailbags {
    flaws.append(mailbag_flaws(draft, mailbag).map(flaw => Flaw.in_mailbag(index, flaw)))
  }

  flaws
}

fn layout_flaws(layout: Layout) -> List<Flaw> {
  var flaws = List<Flaw>()
  if not layout.any(tile => tile is :slot(_)) { flaws.push(:no_slot) }
  match layout.find_where(tile => tile is :chute(_)) {
    none => flaws.push(:no_chute)
    some(square) => if not has_way_out(layout, square) { flaws.push(:no_way_out) }
  }

  flaws
}

fn mailbag_flaws(draft: Draft, mailbag: Mailbag) -> List<MailbagFlaw> {
  claim result.is_empty() == is_sound(draft, mailbag)

  var flaws = List<MailbagFlaw>()
  for index, post in mailbag.post {
    flaw = MailbagFlaw.shared_tick(post.tick)
    is_shared = mailbag.post[..index].any(earlier => earlier.tick == post.tick)
    if is_shared and not flaws.has(flaw) { flaws.push(flaw) }
  }

  for tray in Tray.all {
    wish = mailbag.wishes.wish_for(tray) else continue
    if not draft.layout.has(:tray(tray)) { flaws.push(:missing_tray(tray)) }
    for stamp in Stamp.all {
      if wish.letter.has(stamp) and not draft.has_stamp(stamp) {
        flaws.push(:missing_stamp(tray, stamp))
      }
    }
  }

  flaws
}

spec fn is_finished(draft: Draft) -> Bool {
  (any square: Square { draft.layout[square] is :slot(_) })
    and (any square: Square { is_way_out(draft.layout, square) })
    and every mailbag in draft.mailbags { is_sound(draft, mailbag) }
}

// There's a chute on this square, and it doesn't face a wall, a crate or the slot.
spec fn is_way_out(layout: Layout, square: Square) -> Bool {
  :chute(facing) = layout[square] else return false
  ahead = grid.neighbor(square, facing) else return false
  layout[ahead] is not :crate | :slot(_) | :chute(_)
}

spec fn is_sound(draft: Draft, mailbag: Mailbag) -> Bool {
  mailbag.post.all_distinct(post => post.tick) and every tray: Tray {
    if mailbag.wishes.wish_for(tray) is some(wish) {
      draft.layout.has(:tray(tray)) and every stamp: Stamp {
        if wish.letter.has(stamp) { draft.has_stamp(stamp) }
      }
    }
  }
}

pub fn puzzle_of(draft: Draft) -> Puzzle? {
  claim (result is not none) == is_finished(draft)

  // What's judged is what was written.
  claim if result is some(puzzle) {
    puzzle.fixtures.tiles == draft.layout
      and puzzle.stock == draft.stock
      and puzzle.mailbags == draft.sorted_mailbags()
      and every stamp: Stamp { puzzle.stamps.has(stamp) == draft.has_stamp(stamp) }
  }

  if not flaws_of(draft).is_empty() { return none }

  // So the panic below can't be reached, and `from_tiles` can't be made stricter by itself.
  prove Room.from_tiles(draft.layout) is not none
  Puzzle {
    stamps: draft.stamps(),
    stock: draft.stock,
    mailbags: draft.sorted_mailbags(),
    fixtures: Room.from_tiles(draft.layout) else panic("a floor with no flaws isn't a room"),
  }
}

pub fn Flaw.sentence(self, mailbag_count: Int) -> Text {
  match self {
    :no_slot => "There’s no post slot."
    :no_chute => "There’s no chute."
    :no_way_out => "The chute has no way out."
    :in_mailbag(_, flaw) if mailbag_count == 1 => flaw.sentence()
    :in_mailbag(index, flaw) => "Mailbag {index + 1}: {flaw.sentence()}"
  }
}

fn MailbagFlaw.sentence(self) -> Text {
  match self {
    :shared_tick(tick) => "Two letters are due at tick {tick}."
    :missing_tray(tray) => "A letter is wanted in tray {tray.label}, which is missing."
    :missing_stamp(tray, stamp) =>
      "Tray {tray.label} wants the {stamp.name} stamp, which doesn’t exist."
  }
}
