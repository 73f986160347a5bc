// Two tabs, each of which hears of the other's saves before it acts. Undo is in
// two_tabs_undo.tests, and tabs that don't hear in time are in two_tabs_at_once.tests.
import test_tabs { open_tab, wait }
import ./early_bird { each_form, editing, link_titled, taken_apart }
import ./player { dismiss, expect_par, figures, lay, own_orders, square, standing_on, verdict }

with test_tabs

test "two tabs on different levels keep each other's work" {
  first = open_tab("/")
  second = open_tab("/")
  second.click("Order 2")
  lay(first, "A1", "right")
  lay(second, "A1", "down")
  expect first.is_enabled("Undo")
  first.click("Order 2")
  second.click("Order 1")
  expect standing_on(first, "A1") == "belt facing south"
  expect standing_on(second, "A1") == "belt facing east"
}

test "another tab's change to this machine stops it, and can't be undone from here" {
  first = open_tab("/")
  second = open_tab("/")
  player.finish_first_machine(first)
  first.click("Start the machine")
  lay(second, "F3", "up")
  wait(2s)
  expect standing_on(first, "F3") == "belt facing north" and first.is_disabled("Undo")
  expect first.is_visible("What will come out?")
}

test "two tabs that each edit an order keep each other's work" {
  first = editing(form: each_form())
  second = open_tab("/")
  second.click("Write an order")
  first.type("Title", "First")
  second.type("Tray A by tick", "9")
  second.type("Title", "Second")
  expect own_orders(first)
    == ["First", "Written by you · par 3 · your best 3", "Second", "Written by you"]
}

test "a change during a start, in this tab or another, leaves no verdict and no par" {
  tab = editing(form: each_form())
  starter = if each(false, true) { open_tab("/") } else { tab }
  starter.click("Start the machine")
  tab.type("Letter 1 at tick", "4")
  wait(2s)
  expect verdict(starter)[0] == "What will come out?" and figures(starter) == ["3", "–", "–"]
}

test "two tabs can each add a touch, which ends the other's start and keeps the par" {
  first = taken_apart(each_form())
  second = open_tab("/")
  second.click("Edit the order")
  second.click("Start the machine")
  first.type("Tray A by tick", "9")
  wait(2s)
  expect verdict(second)[0] == "What will come out?"
  second.type("Copiers", "1")
  for tab in [first, second] {
    expect tab.value("Tray A by tick") == "9" and tab.value("Copiers") == "1"
    expect_par(tab, 3)
  }
}

test "deleting asks first, and takes the order from every tab that has it open" {
  tab = early_bird.open(form: each_form())
  other = open_tab("/")
  player.start(other)
  for control in ["Your orders", "Delete Early Bird"] { tab.click(control) }
  dismiss(tab, "Cancel")
  expect player.title_in(other) == "Early Bird"
  dismiss(tab, "Close")
  player.delete_titled(tab, "Early Bird")
  for either in [tab, other] {
    expect own_orders(either).is_empty() and figures(either) == ["4", "7", "–"]
    expect either.is_visible("What will come out?")
  }
}

test "an order that's deleted and received again starts afresh, with nothing to undo" {
  tab = open_tab(link_titled("Bee"))
  tab.press_in(square("A1"), "enter")
  tab.click("Reset the room")
  player.delete_titled(if each(true, false) { tab } else { open_tab("/") }, "Bee")
  tab.visit(link_titled("Bee"))
  expect figures(tab) == ["0", "3", "–"] and tab.is_disabled("Undo")
}

test "a drag outlasts another tab's change to the title, but not one to the deadline" {
  (field, text, title, pieces) =
    each(("Title", "Worm", "Worm", "6"), ("Tray A by tick", "6", "Early Bird", "3"))
  first = early_bird.open(form: each_form())
  second = open_tab("/")
  player.hold_along(first, "A1 C1")
  second.click("Edit the order")
  second.type(field, text)
  first.pointer_up()
  expect player.title_in(first) == title and figures(first) == [pieces, "3", "3"]
}

test "building in a copy that another tab has just deleted leaves Order 1 alone" {
  tab = open_tab("/")
  for control in ["Write an order", "Play the order"] { tab.click(control) }
  tab.store(:local, try player.newest_orders_key(tab), none, is_heard: false)
  for name in ["A1", "B1"] { tab.press_in(square(name), "enter") }
  tab.reload()
  expect tab.is_visible("Order no. 1") and figures(tab) == ["4", "7", "–"]
}
