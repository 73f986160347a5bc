// These read back the drawings that a player relies on.
import test_tabs { BrowserTab, css, open_tab }
import ./player

with test_tabs

// How many envelopes are drawn there, and how many reply, red and blue stamps they have.
fn drawn(tab: BrowserTab, place: Str) -> List<Int> {
  ["paper", "golden", "red", "blue"].map(name => tab.count(css("{place} .envelope .{name}")))
}

test "each belt's arrow points the way that it was laid" {
  tab = open_tab("/")
  expect [0, 90, 180, 270].map(
    turn => tab.count(css(".frame .chevron[transform='rotate({turn})']"))
  ) == [3, 1, 0, 0]
}

test "a letter is drawn with the stamp that it has picked up" {
  tab = open_tab("/")
  tab.click("Order 7")
  tab.click("Blue stamper")
  player.lay(tab, "H3", "left")
  tab.click("Reply stamper")
  player.lay(tab, "G3", "left")
  tab.click("Belt")
  player.lay(tab, "F3", "left")
  player.start(tab)
  tab.type("Tick", "7")
  expect drawn(tab, ".letter") == [1, 0, 0, 0]
  tab.type("Tick", "8")
  expect drawn(tab, ".letter") == [1, 0, 0, 1] and tab.count(css(".lamp.lit")) == 8
  tab.type("Tick", "10")
  expect drawn(tab, ".letter") == [1, 1, 0, 1] and tab.count(css(".lamp.lit")) == 10
  expect drawn(tab, "[aria-label^='A plain question out']") == [2, 1, 0, 1]
}

test "a history is played with its own mailbag's post" {
  tab = open_tab("/")
  tab.click("Order 4")
  player.start(tab)
  expect drawn(tab, "[data-tick='3']") == [1, 0, 1, 0]
  tab.click(css(".finding.unfilled[aria-pressed=false]"))
  tab.type("Tick", "3")
  expect drawn(tab, "[data-tick='3']") == [1, 0, 0, 1] and drawn(tab, ".letter") == [1, 0, 0, 1]
}

test "a letter leaves its tray's label clear, as it lands and afterward" {
  tab = open_tab("/")
  player.finish_first_machine(tab)
  player.start(tab)
  for (tick, place) in [("4", ".letter"), ("12", ".delivered")] {
    tab.type("Tick", tick)
    label = tab.bounding_box(css(".frame .tray-name"))
    paper = tab.bounding_box(css("{place} .paper"))
    tray = tab.bounding_box(css(".frame .tray"))
    expect label.y + label.height <= paper.y and paper.y + paper.height <= tray.y + tray.height
  }
}
