// The order that the tests of writing and sending begin from.
import test_tabs { BrowserTab, open_tab }
import ./cabinet { Cabinet }
import ./docket { Docket, Parcel }
import ./draft { Draft }
import ./grid { Direction, Square }
import ./helpers { at, plain }
import ./inquiry { Mailbag }
import ./link
import ./machine { Pieces }
import ./order { Order, Wish }
import ./plan
import ./player
import ./room { Piece }
import ./wording { Wording }

pub fn draft() -> Draft {
  Draft {
    layout: plan.tiles_of("""
      .. .. .. .. .. .. .. .. ..
      .. .. .. .. .. .. .. .. ..
      P> .. .. C> .. TA .. .. ..
      .. .. .. .. .. .. .. .. ..
      .. .. .. .. .. .. .. .. ..
      """),
    mailbags: [
      Mailbag { post: [at(5, plain)], order: Order { a: Wish { letter: plain, by_tick: 2 } } },
    ],
  }
}

fn belts(route: [(Square, Direction)]) -> Pieces {
  Map.of(route, ((square, facing)) => (square, Piece { part: :belt, facing }))
}

pub fn three_belts() -> Pieces { belts([(19, :east), (20, :east), (22, :east)]) }

pub fn five_belts() -> Pieces {
  belts([(19, :north), (10, :east), (11, :east), (12, :south), (22, :east)])
}

// These build those two machines on the page.
pub fn lay_three_belts(tab: BrowserTab) { player.lay(tab, "B3", "right right right right") }
pub fn lay_five_belts(tab: BrowserTab) { player.lay(tab, "B3", "up right right down right right") }

pub fn parcel() -> Parcel {
  Parcel { wording: Wording { title: "Early Bird" }, draft: draft(), solution: three_belts() }
}

pub fn link_titled(title: Str) -> Text {
  "/#{link.write(Parcel { ..parcel(), wording: Wording { title } })}"
}

// The order as its author has it, once they've solved it with three belts.
pub fn solved() -> Docket {
  var docket = Docket.written(parcel().wording, draft())
  docket.keep(three_belts())
  docket.credit(three_belts())
  docket
}

// What's stored under "orders" when that's the only one.
pub fn saved() -> Text {
  var orders = Cabinet()
  orders.add("early-bird", solved())
  cabinet.to_text(orders)
}

// A tab in which the author has that order open.
pub fn open() -> BrowserTab {
  tab = open_tab("/")
  tab.store(:local, "orders", saved())
  player.open_own(tab, 1)
  tab
}
