// What becomes of Undo and Redo when another tab changes one of the player's own orders.
import test_tabs { BrowserTab, open_tab }
import ./early_bird
import ./player { figures, square, standing_on }

with test_tabs

// Early Bird's room has been reset in the first tab, and the second has the order open.
fn reset_beside_another() -> (BrowserTab, BrowserTab) {
  first = early_bird.open()
  first.click("Reset the room")
  (first, open_tab("/"))
}

fn route_in(tab: BrowserTab) -> List<Text> {
  ["B3", "C3", "E3"].map(name => standing_on(tab, name))
}

test "a reset can be undone after another tab has moved the deadline" {
  (first, second) = reset_beside_another()
  second.click("Edit the order")
  second.type("Tray A by tick", "6")
  expect first.is_enabled("Undo")
  first.click("Undo")
  expect route_in(first) == List.filled(3, "belt facing east") and figures(first) == ["3", "3", "3"]
}

test "Undo brings back the belts that another tab's crate has left room for" {
  (first, second) = reset_beside_another()
  second.click("Edit the order")
  second.press_in(square("C3"), "enter")
  expect first.is_enabled("Undo")
  first.click("Undo")
  expect route_in(first) == ["belt facing east", "crate", "belt facing east"]
  expect figures(first) == ["2", "–", "–"]
}

test "a belt that's laid in another tab ends Undo" {
  (first, second) = reset_beside_another()
  second.press_in(square("A1"), "enter")
  expect first.is_disabled("Undo") and standing_on(first, "A1") == "belt facing east"
}
