import test_tabs { BrowserTab, css, open_blank_tab, open_tab }
import ./early_bird
import ./player { figures, lay, own_orders, standing_on }

with test_tabs

// A copy of Order 1 has no belts to begin with, so it takes all seven.
fn lay_whole_first_machine(tab: BrowserTab) {
  lay(tab, "B2", "down right right right right right right down")
}

test "a copy is unsolved and empty, and is saved with a machine and a score of its own" {
  tab = open_tab("/")
  expect own_orders(tab).is_empty()
  player.finish_first_machine(tab)
  player.start(tab)
  tab.click("Write an order")
  tab.reload()
  expect figures(tab) == ["0", "–", "–"] and standing_on(tab, "H4") == "tray A"
  expect own_orders(tab) == ["Yesterday’s Post", "Written by you"]

  lay_whole_first_machine(tab)
  player.start(tab)
  expect player.verdict(tab)[0] == "Delivered" and not tab.is_visible("Next order")
  lay(tab, "A1", "right")
  tab.reload()
  expect figures(tab) == ["9", "7", "7"]
  expect own_orders(tab) == ["Yesterday’s Post", "Written by you · par 7 · your best 7"]
  tab.click("Order 1 solved at par")
  expect figures(tab) == ["7", "7", "7"] and standing_on(tab, "B2") == "belt facing east"
}

test "the keyboard can get back to the twelve from an order of one's own" {
  tab = early_bird.open()
  expect tab.count(css("[role=tab][aria-selected=true]")) == 0
  tab.press_in("Rules", "tab")
  tab.press("enter")
  expect tab.is_visible("Order no. 1")
}

test "an order that can't be read is left out with a notice, even if it was the open one" {
  notice = "1 of your orders couldn’t be read, and had to be left out."
  tab = early_bird.open(form: early_bird.each_form())
  tab.click("Write an order")
  expect not tab.is_visible(notice)
  torn_key = try player.newest_orders_key(tab)
  later = open_blank_tab(browser: "later")
  for key, text in player.saves(tab) {
    later.store(:local, key, if key == torn_key { text[..text.size - 20] } else { text[..] })
  }

  later.visit("/")
  expect later.is_visible(notice) and later.is_visible("Order no. 1")
  expect own_orders(later) == ["Early Bird", "Written by you · par 3 · your best 3"]
}

test "an order can be written and played when the storage is full" {
  tab = open_tab("/")
  tab.set_storage_full(true)
  tab.click("Write an order")
  tab.click("Order 2")
  player.open_own(tab, 1)
  lay_whole_first_machine(tab)
  player.start(tab)
  expect figures(tab) == ["7", "7", "7"] and tab.is_visible("Written by you")
}

test "deleting another order leaves the open one its verdict, its pieces and its Undo" {
  tab = early_bird.open(form: early_bird.each_form())
  tab.click("Write an order")
  tab.type("Title", "Spare")
  player.open_own(tab, 1)
  tab.press_in(player.square("A1"), "enter")
  player.start(tab)
  expect player.verdict(tab)[0] == "Delivered"
  player.delete_titled(tab, "Spare")
  expect player.titles_listed(tab) == ["Early Bird"] and player.title_in(tab) == "Early Bird"
  expect player.verdict(tab)[0] == "Delivered" and figures(tab)[0] == "4"
  tab.click("Undo")
  expect figures(tab)[0] == "3"
}
