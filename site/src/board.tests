import test_tabs { css, open_tab }
import ./player { drag_along, hold_along, lay, open_touch_tab, square, standing_on }

with test_tabs

test "a drag lays a line of belts, which is one step to undo" {
  tab = open_tab("/")
  drag_along(tab, "E3 H3 H4")
  expect ["F3", "G3", "H3", "H4"].map(name => standing_on(tab, name))
    == ["belt facing east", "belt facing east", "belt facing south", "tray A"]
  tab.click("Undo")
  expect standing_on(tab, "F3") == "bare floor" and tab.is_disabled("Undo")
  tab.click("Redo")
  expect standing_on(tab, "H3") == "belt facing south"
}

test "a click lays a piece, another turns it, and a right click takes it up" {
  tab = open_tab("/")
  tab.click(square("A1"))
  expect standing_on(tab, "A1") == "belt facing east"
  tab.click(square("A1"))
  expect standing_on(tab, "A1") == "belt facing south"
  tab.right_click(square("A1"))
  expect standing_on(tab, "A1") == "bare floor"
}

test "a drag that's let go outside the room ends there" {
  tab = open_tab("/")
  hold_along(tab, "F1 G1")
  tab.point_at(css("h1"), 5.0, 5.0)
  tab.pointer_up()
  tab.point_at(square("G5"), 15.0, 15.0)
  expect standing_on(tab, "G1") == "belt facing east"
  expect tab.count(css(".frame .chevron")) == 6
}

test "a touch that's canceled lays nothing, and a tap lays one piece" {
  tab = open_touch_tab()
  tab.finger_down(square("F3"), 15.0, 15.0)
  tab.finger_move(square("H3"), 15.0, 15.0)
  expect tab.count(css(".frame .chevron")) == 7
  tab.cancel_touch()
  expect tab.count(css(".frame .chevron")) == 4 and tab.is_disabled("Undo")
  tab.tap(square("F3"))
  expect standing_on(tab, "F3") == "belt facing east"
}

test "a second finger's tap doesn't take away the line that the first is drawing" {
  tab = open_touch_tab()
  tab.finger_down(square("F3"), 15.0, 15.0)
  tab.finger_move(square("H3"), 15.0, 15.0)
  tab.finger_down(square("I5"), 15.0, 15.0, finger: 2)
  tab.finger_up(finger: 2)
  tab.finger_up()
  expect standing_on(tab, "F3") == "belt facing east"
}

// Each finger has three turns, in which it lands, moves and lifts.
test "two fingers each lay their own line, however they take turns" {
  turns = each(
    "111222",
    "112122",
    "112212",
    "112221",
    "121122",
    "121212",
    "121221",
    "122112",
    "122121",
    "122211",
  )
  tab = open_touch_tab()
  for index, digit in turns.bytes {
    (finger, from, to) = if digit == '1' { (1, "A3", "A4") } else { (2, "G5", "F5") }
    match turns.bytes[..index].count(earlier => earlier == digit) {
      0 => tab.finger_down(square(from), 15.0, 15.0, finger: finger)
      1 => tab.finger_move(square(to), 15.0, 15.0, finger: finger)
      else => tab.finger_up(finger: finger)
    }
  }

  expect ["A3", "A4", "G5", "F5"].map(name => standing_on(tab, name))
    == ["belt facing south", "belt facing south", "belt facing west", "belt facing west"]
  expect tab.count(css(".frame .chevron")) == 8
}

test "the keyboard can lay, turn and erase" {
  tab = open_tab("/")
  lay(tab, "F3", "right up")
  expect standing_on(tab, "G3") == "belt facing north" and tab.is_focused(square("G2"))
  tab.press("enter")
  expect standing_on(tab, "G2") == "belt facing east"
  tab.press("down")
  tab.press("delete")
  expect standing_on(tab, "G3") == "bare floor"
}

test "the stock is counted, and a refusal is explained" {
  tab = open_tab("/")
  tab.click("Order 2")
  tab.click("Reply stamper")
  tab.click(square("D1"))
  expect tab.is_visible("That’s bolted to the floor.") and tab.texts(css(".spare")) == ["1"]
  tab.click(square("A1"))
  expect standing_on(tab, "A1") == "reply stamper facing east"
  expect tab.texts(css(".spare")) == ["0"]
  tab.click(square("B1"))
  expect tab.is_visible("There are no more of those. Erase one to use it elsewhere.")
  expect standing_on(tab, "B1") == "bare floor"
}

test "neither a tool nor Undo is carried into another level" {
  tab = open_tab("/")
  tab.click("Order 2")
  tab.click("Reply stamper")
  tab.click(square("A1"))
  tab.click("Order 1")
  expect tab.is_disabled("Undo") and tab.attribute("Belt", "aria-pressed") == "true"
}

test "resetting the room brings back the machine that it came with, and can be undone" {
  tab = open_tab("/")
  tab.click("Order 5")
  lay(tab, "E4", "right")
  tab.click("Reset the room")
  expect standing_on(tab, "E4") == "belt facing south" and standing_on(tab, "F4") == "bare floor"
  expect standing_on(tab, "E3") == "trip flap facing south"
  tab.click("Undo")
  expect standing_on(tab, "E4") == "belt facing east"
}

test "a reset can still be undone after a look at another order" {
  tab = open_tab("/")
  player.finish_first_machine(tab)
  for control in ["Reset the room", "Order 2", "Order 1"] { tab.click(control) }
  tab.press("ctrl+z")
  expect standing_on(tab, "F3") == "belt facing east"
}
