// The order that the tests of writing and sending begin from.
import test_tabs { BrowserTab, open_tab }
import ./docket { Docket, Parcel }
import ./draft { Draft }
import ./drawer { Drawer }
import ./grid { Direction, Square }
import ./helpers { at, plain }
import ./inquiry { Mailbag }
import ./link
import ./machine { Pieces }
import ./plan
import ./player
import ./room { Piece }
import ./wishes { Wish, Wishes }
import ./wording { Wording }

pub fn draft() -> Draft {
  Draft {
    layout: plan.tiles_of("""
      .. .. .. .. .. .. .. .. ..
      .. .. .. .. .. .. .. .. ..
      P> .. .. C> .. TA .. .. ..
      .. .. .. .. .. .. .. .. ..
      .. .. .. .. .. .. .. .. ..
      """),
    mailbags: [
      Mailbag { post: [at(5, plain)], wishes: Wishes { a: Wish { letter: plain, by_tick: 2 } } },
    ],
  }
}

fn belts(route: [(Square, Direction)]) -> Pieces {
  Map.of(route, ((square, facing)) => (square, Piece { part: :belt, facing }))
}

pub fn three_belts() -> Pieces { belts([(19, :east), (20, :east), (22, :east)]) }

pub fn five_belts() -> Pieces {
  belts([(19, :north), (10, :east), (11, :east), (12, :south), (22, :east)])
}

// These build those two machines on the page.
pub fn lay_three_belts(tab: BrowserTab) { player.lay(tab, "B3", "right right right right") }
pub fn lay_five_belts(tab: BrowserTab) { player.lay(tab, "B3", "up right right down right right") }

pub fn parcel() -> Parcel {
  Parcel { wording: Wording { title: "Early Bird" }, draft: draft(), solution: three_belts() }
}

pub fn link_titled(title: Str) -> Text {
  "/#{link.write(Parcel { ..parcel(), wording: Wording { title } })}"
}

// The order as its author has it, once they've solved it with three belts.
pub fn solved() -> Docket {
  var docket = Docket.written(parcel().wording, draft())
  docket.keep(three_belts())
  docket.credit(three_belts())
  docket
}

// An order as a line of a save.
pub fn line_of(id: Str, docket: Docket) -> Text {
  var orders = Drawer()
  orders.add(id, docket)
  drawer.to_text(orders)
}

// Today's saves give each order a key of its own, and older ones have them all under one.
pub table SaveForm | storage_key: Str {
  todays           | "orders/1/early-bird"
  older            | "orders"
}

pub fn save_in(tab: BrowserTab, form: SaveForm, docket: Docket) {
  tab.store(:local, form.storage_key, line_of("early-bird", docket))
}

// A tab in which the author has the solved order open.
pub fn open(form: SaveForm = :todays) -> BrowserTab {
  tab = open_tab("/")
  save_in(tab, form, solved())
  player.open_own(tab, 1)
  tab
}

pub fn editing(form: SaveForm = :todays) -> BrowserTab {
  tab = open(form: form)
  tab.click("Edit the order")
  tab
}

// Runs a test once with each form. It's for those that read a save back, by a reload or in another
// tab.
pub fn each_form() -> SaveForm { each(SaveForm.todays, SaveForm.older) }

// The author is editing Early Bird, which has a par of 3 and no pieces laid.
pub fn taken_apart(form: SaveForm) -> BrowserTab {
  tab = open(form: form)
  tab.click("Reset the room")
  tab.reload()
  tab.click("Edit the order")
  tab
}

// The solved order with no pieces laid, spelled out as the first version to have one saved it.
pub fn first_saved_line() -> Text {
  floors = `"floor",`.repeat(18)
  letter = `"letter":{"is_reply":false,"is_red":false,"is_blue":false}`
  belt = `{"part":"belt","facing":"east"}`
  `["early-bird",{"wording":{"title":"Early Bird","story":"","hint":""},"draft":{"layout":[`
    + floors
    + `{"slot":"east"},"floor","floor",{"chute":"east"},"floor",{"tray":"a"},`
    + floors
    + `"floor","floor","floor"],"stock":[],"chosen_stamps":[],`
    + `"mailbags":[{"post":[{"tick":5,`
    + letter
    + `}],"order":{"a":{`
    + letter
    + `,"by_tick":2}}}]},"is_received":false,"pieces":[],`
    + `"solution":[[19,`
    + belt
    + `],[20,`
    + belt
    + `],[22,`
    + belt
    + `]]}]`
}
