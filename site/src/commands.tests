import test_tabs { BrowserTab, css }
import ./early_bird
import ./player { figures, square }

with test_tabs

fn tool_in_hand(tab: BrowserTab) -> Text { tab.name_of(css(".tool[aria-pressed=true]")) }

test "an author's keys aren't a player's, and Undo waits for the player" {
  tab = early_bird.open()
  tab.press_in(square("A1"), "enter")
  tab.click("Edit the order")
  tab.type("Copiers", "1")
  tab.press_in(square("A1"), "ctrl+z")
  expect figures(tab)[0] == "4"
  tab.press("2")
  expect tool_in_hand(tab) == "Bolted reply stamper"

  tab.click("Play the order")
  expect tool_in_hand(tab) == "Belt"
  tab.press_in(square("A1"), "2")
  expect tool_in_hand(tab) == "Copier"
  tab.press("ctrl+z")
  expect figures(tab)[0] == "3"
}

test "each of the author's fixtures has a button and a key" {
  tab = early_bird.editing()
  names: List<Text> = ["Crate", "Slot", "Chute", "Tray A", "Tray B", "Eraser"]
  expect tab.texts(css(".furniture .name")) == names
  for index, key in reverse ["x", "l", "c", "a", "b", "e"] {
    tab.press_in(square("A1"), key)
    expect tool_in_hand(tab) == names[index]
  }
}
