// What the trays want from one mailbag, and what there is to complain of if they don't get it.
import ./history { Delivery }
import ./letter { Letter, describe }
import ./room { Tray }

pub data Wish { letter: Letter, by_tick: Int }

// A tray that has no wish has to stay empty.
pub data Wishes { a: Wish? = none, b: Wish? = none }

pub type Complaint =
  | missing(tray: Tray, wanted: Letter)
  | wrong(delivery: Delivery, wanted: Letter)
  | late(delivery: Delivery, by_tick: Int)
  | surplus(delivery: Delivery)
  | unwanted(delivery: Delivery)

pub fn Wishes.wish_for(self, tray: Tray) -> Wish? {
  match tray {
    :a => @a
    :b => @b
  }
}

// This is none if the deliveries fill the order.
pub fn Wishes.complaint(self, deliveries: [Delivery]) -> Complaint? {
  claim (result is none) == (is_served(:a, @a, deliveries) and is_served(:b, @b, deliveries))

  complaint_at(:a, @a, deliveries) else complaint_at(:b, @b, deliveries)
}

// A tray gets the very letter that it wants, once and in time, and nothing else.
pub spec fn is_served(tray: Tray, wanted: Wish?, deliveries: [Delivery]) -> Bool {
  received = deliveries.filter(delivery => delivery.tray == tray)
  match wanted {
    none => received.size == 0
    some(wish) => received.size == 1 and every delivery in received {
      delivery.letter == wish.letter and delivery.tick <= wish.by_tick
    }
  }
}

fn complaint_at(tray: Tray, wanted: Wish?, deliveries: [Delivery]) -> Complaint? {
  received = deliveries.filter(delivery => delivery.tray == tray)
  wish = wanted else return :unwanted(try received.first())
  first = received.first() else return :missing(tray, wish.letter)
  if first.letter != wish.letter { return :wrong(first, wish.letter) }
  if first.tick > wish.by_tick { return :late(first, wish.by_tick) }
  :surplus(try received.get(1))
}

pub fn Complaint.sentence(self) -> Text {
  match self {
    :missing(tray, wanted) => "Tray {tray.label} never gets {describe(wanted)}."
    :wrong(delivery, wanted) => "{receipt(delivery)} instead of {describe(wanted)}."
    :late(delivery, by_tick) =>
      "{receipt(delivery)} at tick {delivery.tick}, but needs it by tick {by_tick}."
    :surplus(delivery) => "{receipt(delivery)} at tick {delivery.tick}, which is one too many."
    :unwanted(delivery) => "{receipt(delivery)} at tick {delivery.tick}, but should stay empty."
  }
}

fn receipt(delivery: Delivery) -> Text {
  "Tray {delivery.tray.label} gets {describe(delivery.letter)}"
}
