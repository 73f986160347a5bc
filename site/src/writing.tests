// Whole sessions of writing an order on the page.
import test_tabs { BrowserTab, css, open_tab }
import ./drawer
import ./early_bird
import ./player { figures, lay, own_orders, square, standing_on, verdict }

with test_tabs

fn use_on(tab: BrowserTab, tool: Str, names: Str) {
  tab.press_in(tool, "enter")
  for name in names.words() { tab.press_in(square(name), "enter") }
}

test "Early Bird can be written by keyboard, and its par follows the author's best" {
  tab = open_tab("/")
  tab.press_in("Write an order", "enter")
  tab.type("Title", "Early Bird")
  use_on(tab, "Eraser", "H1 I1 I2 A5 B5")
  for (key, name) in [("l", "A3"), ("c", "D3"), ("a", "F3")] {
    tab.press_in(square(name), key)
    tab.press("enter")
  }

  tab.type("Tray A by tick", "2")
  saved = drawer.from_text(player.saves(tab)[try player.newest_orders_key(tab)])
  expect saved.dockets.value_at(0).draft == early_bird.draft() and figures(tab) == ["0", "–", "–"]

  tab.press_in("Play the order", "enter")
  early_bird.lay_five_belts(tab)
  player.start(tab)
  expect tab.count(css(".finding")) == 2 and verdict(tab)[0] == "Delivered"
  expect figures(tab) == ["5", "5", "5"]
  tab.click("Reset the room")
  early_bird.lay_three_belts(tab)
  player.start(tab)
  expect figures(tab) == ["3", "3", "3"]
}

test "a bolted loop takes one of the author's belts for good, and lets three histories fit" {
  tab = early_bird.open()
  for control in ["Edit the order", "Remove letter 1", "Blue", "Bolted copier"] {
    tab.click(control)
  }

  lay(tab, "E3", "up")
  tab.click("Bolted belt")
  lay(tab, "E2", "left down")
  for control in ["Play the order", "Undo"] { tab.click(control) }
  expect ["B3", "C3", "E3"].map(name => standing_on(tab, name))
    == ["belt facing east", "belt facing east", "copier facing north"]
  player.start(tab)
  for finding in [
    "Nothing out, nothing in: Fits, but fails the order",
    "A plain question out, a plain question in: Fits, and delivers",
    "A blue question out, a blue question in: Fits, but fails the order",
  ] {
    expect tab.is_visible(finding)
  }

  expect verdict(tab)[0] == "Order not filled" and figures(tab) == ["2", "–", "–"]
}

test "a blocked chute can't be started, and is still saved" {
  tab = early_bird.editing(form: early_bird.each_form())
  use_on(tab, "Crate", "E3")
  if each(false, true) { tab.reload() }
  expect verdict(tab) == ["This order can’t be started", "The chute has no way out."]
  expect tab.is_disabled("Start the machine") and standing_on(tab, "E3") == "crate"
  expect own_orders(tab) == ["Early Bird", "Written by you · unfinished"]
}

test "an order with no chute keeps its machine, and can be built in and copied" {
  tab = early_bird.editing(form: early_bird.each_form())
  for name in ["D3", "C3"] { tab.press_in(square(name), "delete") }
  tab.reload()
  use_on(tab, "Belt", "A1")
  expect verdict(tab)[1] == "There’s no chute." and figures(tab)[0] == "4"
  tab.click("Write an order")
  expect verdict(tab)[1] == "There’s no chute." and figures(tab)[0] == "0"
}

test "changing a copy and deleting it leaves every other order as it was" {
  tab = early_bird.open(form: early_bird.each_form())
  tab.click("Order 1")
  player.finish_first_machine(tab)
  player.start(tab)
  tab.click("Write an order")
  use_on(tab, "Tray A", "F3")
  expect standing_on(tab, "H4") == "bare floor"
  player.delete_titled(tab, "Yesterday’s Post")
  expect standing_on(tab, "H4") == "tray A" and standing_on(tab, "F3") == "belt facing east"
  expect figures(tab) == ["7", "7", "7"]
  expect own_orders(tab) == ["Early Bird", "Written by you · par 3 · your best 3"]
}

test "the mouse draws crates, which cost nothing until it's let go" {
  tab = early_bird.editing()
  player.hold_along(tab, "B1 B3")
  expect tab.count(css(".frame .crate")) == 3
  tab.press("escape")
  tab.pointer_up()
  expect figures(tab) == ["3", "3", "3"]
  player.drag_along(tab, "B1 B3")
  tab.right_click(square("B2"))
  expect tab.count(css(".frame .crate")) == 2 and figures(tab) == ["2", "–", "–"]
}

test "a digit that's typed in a list of ticks doesn't pick a tool" {
  tab = early_bird.editing()
  tab.press_in("Tray A by tick", "7")
  expect tab.attribute("Crate", "aria-pressed") == "true"
}

test "the busiest order can be edited by touch, on a phone" {
  tab = player.open_touch_tab()
  tab.resize(320, 700)
  for control in ["Order 12", "Write an order", "Add a mailbag", "Tray B", square("A1")] {
    tab.tap(control)
  }

  expect standing_on(tab, "A1") == "tray B" and standing_on(tab, "I5") == "bare floor"
  tab.type("Title", "W".repeat(60))
  for control in ["Edit the order", "Play the order"] {
    tab.tap(control)
    expect not tab.overflows_horizontally(css("html"))
  }

  tab.tap("Your orders")
  expect not tab.overflows_horizontally(css("dialog"))
}

test "random clicks and keys never break the editor" {
  set_time_limit(3m)
  tab = early_bird.editing()
  tab.run_random_steps(100)
}

test "a copy leaves behind the pieces that its order began with, even after a reset" {
  tab = open_tab("/")
  tab.click("Order 5")
  player.start(tab)
  expect figures(tab)[0] == "3" and verdict(tab)[0] == "Paradox"
  for control in ["Write an order", "Play the order"] { tab.click(control) }
  expect figures(tab)[0] == "0" and tab.is_disabled("Reset the room")
  tab.press_in(square("C1"), "enter")
  expect figures(tab)[0] == "1"
  tab.click("Reset the room")
  expect figures(tab)[0] == "0"
  tab.click("Order 5")
  expect figures(tab)[0] == "3"
}
