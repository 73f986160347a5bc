// The second half of a double click or tap, when the first has closed a dialog.
import test_tabs { BrowserTab, css, open_tab, wait }
import ./early_bird
import ./player { figures, square, standing_on }

with test_tabs

// A place in the window, and whether it's pressed by a finger or by the mouse.
data Spot { x: F64, y: F64, is_touch: Bool }

fn spot_on(tab: BrowserTab, target: Str, is_touch: Bool = false) -> Spot {
  box = tab.bounding_box(target)
  Spot { x: box.x + box.width / 2.0, y: box.y + box.height / 2.0, is_touch }
}

fn press(tab: BrowserTab, spot: Spot) {
  front = css(["html", "dialog", "dialog.confirm"][tab.count(css("dialog"))])
  box = tab.bounding_box(front)
  (x, y) = (spot.x - box.x, spot.y - box.y)
  if spot.is_touch {
    tab.finger_down(front, x, y)
    tab.finger_up()
  } else {
    tab.point_at(front, x, y)
    tab.pointer_down()
    tab.pointer_up()
  }
}

// Unlike `double_click`, this lets time pass, and presses whatever has come under the pointer.
fn press_twice(tab: BrowserTab, target: Str, gap: Duration) {
  spot = spot_on(tab, target)
  press(tab, spot)
  wait(gap)
  press(tab, spot)
}

const early_birds_entry = css(".entry b", text: "Early Bird")

fn with_more_orders(count: Int) -> BrowserTab {
  tab = early_bird.open()
  tab.resize(1366, 768)
  for _ in 0..count {
    for control in ["Order 1", "Write an order"] { tab.press_in(control, "enter") }
  }

  tab
}

test "a double click on one of your orders only opens it, and one on a piece turns it twice" {
  tab = with_more_orders(2)
  for control in ["Order 1", "Your orders"] { tab.press_in(control, "enter") }
  press_twice(tab, early_birds_entry, each(80ms, 300ms))
  expect ["B3", "C3", "E3"].all(name => standing_on(tab, name) == "belt facing east")
  expect figures(tab) == ["3", "3", "3"]
  tab.press_in(square("A1"), "s")
  wait(1s)
  expect player.verdict(tab)[0] == "Delivered"
  tab.double_click(square("B3"))
  expect standing_on(tab, "B3") == "belt facing west"
}

test "a double click on the order that's being edited puts down no crate" {
  tab = with_more_orders(1)
  player.open_own(tab, 1)
  tab.press_in("Reset the room", "enter")
  tab.reload()
  address = player.sent_from(tab)
  for control in ["Edit the order", "Your orders"] { tab.click(control) }
  press_twice(tab, early_birds_entry, 80ms)
  expect tab.count(css(".frame .crate")) == 0 and figures(tab) == ["0", "3", "3"]
  expect tab.value("Link").ends_with(address)
}

test "a double click on a refused link's OK lays no belt" {
  tab = open_tab("/#damaged")
  tab.resize(1366, 768)
  press_twice(tab, "OK", 80ms)
  expect tab.count(css("dialog")) == 0 and figures(tab) == ["4", "7", "–"]
}

test "a double tap on Next order doesn't build in the room that scrolls under it" {
  tab = open_tab("/")
  tab.resize(390, 844)
  player.finish_first_machine(tab)
  player.start(tab)
  tab.scroll_by(css(".verdict"), 0.0, spot_on(tab, "Next order").y - 560.0)
  spot = spot_on(tab, "Next order", is_touch: true)
  press(tab, spot)
  wait(300ms)
  room = tab.bounding_box(css(".squares"))
  expect tab.is_visible("Order no. 2") and room.y < spot.y < room.y + room.height
  press(tab, spot)
  expect figures(tab)[0] == "0" and tab.count(css(".toast")) == 0
}

// All that the page shows, and where the keyboard is.
fn state_of(tab: BrowserTab) -> (Text, Text?) {
  focused = css(":focus")
  (tab.screen(), if tab.count(focused) == 1 { tab.name_of(focused) } else { none })
}

// The first press closes a dialog. The second, a little to one side, has to change nothing.
fn expect_only_closing(tab: BrowserTab, spot: Spot, gap: Duration) {
  dialogs = tab.count(css("dialog"))
  press(tab, spot)
  wait(gap)
  expect tab.count(css("dialog")) == dialogs - 1
  closed = state_of(tab)
  press(tab, Spot { ..spot, x: spot.x + 3.0 })
  expect state_of(tab) == closed
}

// The controls that open each dialog in turn, and the one that closes it.
const closings: List<(List<Text>, Text)> = [
  ([], "OK"),
  (["Rules"], "Close"),
  (["Your orders"], "Close"),
  (["Your orders"], early_birds_entry),
  (["Your orders", "Delete Early Bird"], "Cancel"),
  (["Delete Early Bird"], "Delete"),
]

test "whichever button closes a dialog, the second half of a double click or tap does nothing" {
  set_time_limit(2m)
  (width, height, is_touch) = each((1366, 768, false), (390, 844, true), (667, 331, true))
  tab = with_more_orders(4)
  tab.resize(width, height)
  tab.visit("/#damaged")
  for (openers, closer) in closings {
    for opener in openers { tab.press_in(opener, "enter") }
    wait(1s)
    expect_only_closing(tab, spot_on(tab, closer, is_touch: is_touch), 400ms)
  }
}

test "whatever is under a click outside a dialog, the second half doesn't reach it" {
  set_time_limit(2m)
  is_touch = each(false, true)
  tab = early_bird.open()
  tab.resize(1366, 768)
  tab.press_in("Edit the order", "enter")
  for target in [
    square("A5"), "Write an order", "Order 3", "Tray B", "Title", "Start the machine",
  ] {
    spot = spot_on(tab, target, is_touch: is_touch)
    tab.press_in("Your orders", "enter")
    wait(1s)
    expect_only_closing(tab, spot, 80ms)
  }
}

test "the wait is over in half a second, and never holds up a key or a click elsewhere" {
  tab = open_tab("/")
  tab.resize(1366, 768)
  spot = spot_on(tab, square("A1"))
  tab.click("Your orders")
  way = each(0..4)
  if way == 0 { tab.press("escape") } else { press(tab, spot) }
  match way {
    0 => press(tab, spot)
    1 => tab.press_in(square("I5"), "enter")
    2 => tab.click(square("I5"))
    else => {
      wait(500ms)
      press(tab, spot)
    }
  }

  expect figures(tab)[0] == "5"
}
