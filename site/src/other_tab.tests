// What becomes of Undo and Redo when another tab changes one of the player's own orders.
import random
import test_tabs { BrowserTab, open_tab }
import ./early_bird
import ./player { figures, square, standing_on }

with test_tabs

// Early Bird's room has been reset in the first tab, and the second has the order open.
fn reset_beside_another() -> (BrowserTab, BrowserTab) {
  first = early_bird.open(form: early_bird.each_form())
  first.click("Reset the room")
  (first, open_tab("/"))
}

fn route_in(tab: BrowserTab) -> List<Text> {
  ["B3", "C3", "E3"].map(name => standing_on(tab, name))
}

test "a reset can be undone after another tab has moved the deadline" {
  (first, second) = reset_beside_another()
  second.click("Edit the order")
  second.type("Tray A by tick", "6")
  expect first.is_enabled("Undo")
  first.click("Undo")
  expect route_in(first) == List.filled(3, "belt facing east") and figures(first) == ["3", "3", "3"]
}

test "Undo brings back the belts that another tab's crate has left room for" {
  (first, second) = reset_beside_another()
  second.click("Edit the order")
  second.press_in(square("C3"), "enter")
  expect first.is_enabled("Undo")
  first.click("Undo")
  expect route_in(first) == ["belt facing east", "crate", "belt facing east"]
  expect figures(first) == ["2", "–", "–"]
}

test "a belt that's laid in another tab ends Undo" {
  (first, second) = reset_beside_another()
  second.press_in(square("A1"), "enter")
  expect first.is_disabled("Undo") and standing_on(first, "A1") == "belt facing east"
}

// The rest of this file is a model of Undo, which knows only of the pieces in the room.

table Change      | alters_terms: Bool | alters_pieces: Bool {
  title           | false              | false
  deadline        | true               | false
  stock           | true               | false
  stamp           | true               | false
  crate           | true               | false
  belt            | false              | true
  crate_on_a_belt | true               | true
}

// Each round has a square of its own in the fourth row, and another in the fifth.
fn make(tab: BrowserTab, change: Change, round: Int) {
  column = "ABCDEFGHI"[round..round + 1]
  tab.click(if change == :belt { "Play the order" } else { "Edit the order" })
  match change {
    :title => tab.type("Title", column)
    :deadline => tab.type("Tray A by tick", "{round + 3}")
    :stock => tab.type("Copiers", if tab.value("Copiers") == "0" { "1" } else { "0" })
    :stamp => tab.click("Blue")
    :crate | :belt => tab.press_in(square("{column}4"), "enter")
    :crate_on_a_belt => tab.press_in(square("{column}5"), "enter")
  }
}

fn pieces_in(tab: BrowserTab) -> List<Text> { [standing_on(tab, "A1"), figures(tab)[0]] }

test "Undo and Redo end just when another tab changes the pieces, wherever this tab is" {
  set_time_limit(2m)
  is_away = each(false, true)
  var rng = random.new(u32(each(1, 2))), changes = List<Change>()
  changes.extend(Change.all)
  rng.shuffle(edit changes)
  (tab, other_tab) = (early_bird.open(form: early_bird.each_form()), open_tab("/"))
  player.lay(tab, "A5", "right ".repeat(8))
  for round, change in changes {
    // This leaves one step to undo, and one to redo.
    var versions: List<List<Text>> = [pieces_in(tab)]
    for _ in 0..2 {
      tab.press_in(square("A1"), "enter")
      versions.push(pieces_in(tab))
    }

    tab.click("Undo")
    if is_away { tab.click("Order 1") } else { player.start(tab) }
    make(other_tab, change, round)
    if is_away { player.open_own(tab, 1) }
    expect tab.is_visible("What will come out?")
      == (is_away or change.alters_terms or change.alters_pieces)
    expect tab.is_disabled("Undo") == change.alters_pieces
    expect tab.is_disabled("Redo") == change.alters_pieces
    if change.alters_pieces { continue }
    for (control, version) in [("Redo", 2), ("Undo", 1), ("Undo", 0)] {
      tab.click(control)
      expect pieces_in(tab) == versions[version]
    }
  }
}
