// What becomes of Undo and Redo when another tab changes an order.
import random
import test_tabs { BrowserTab, open_tab }
import ./early_bird
import ./player { figures, square, standing_on }

with test_tabs

// Early Bird's room has been reset in the first tab, and the second has the order open.
fn reset_beside_another() -> (BrowserTab, BrowserTab) {
  first = early_bird.open(form: early_bird.each_form())
  first.click("Reset the room")
  (first, open_tab("/"))
}

fn route_in(tab: BrowserTab) -> List<Text> {
  ["B3", "C3", "E3"].map(name => standing_on(tab, name))
}

test "a reset can be undone after another tab has moved the deadline" {
  (first, second) = reset_beside_another()
  second.click("Edit the order")
  second.type("Tray A by tick", "6")
  expect first.is_enabled("Undo")
  first.click("Undo")
  expect route_in(first) == List.filled(3, "belt facing east") and figures(first) == ["3", "3", "3"]
}

test "Undo brings back the belts that another tab's crate has left room for" {
  (first, second) = reset_beside_another()
  second.click("Edit the order")
  second.press_in(square("C3"), "enter")
  expect first.is_enabled("Undo")
  first.click("Undo")
  expect route_in(first) == ["belt facing east", "crate", "belt facing east"]
  expect figures(first) == ["2", "–", "–"]
}

test "a belt that's laid in another tab ends Undo" {
  (first, second) = reset_beside_another()
  second.press_in(square("A1"), "enter")
  expect first.is_disabled("Undo") and standing_on(first, "A1") == "belt facing east"
}

// Next is a model of Undo in a written order, which knows only of the pieces in the room.

table Change      | alters_terms: Bool | alters_pieces: Bool {
  title           | false              | false
  deadline        | true               | false
  stock           | true               | false
  stamp           | true               | false
  crate           | true               | false
  belt            | false              | true
  crate_on_a_belt | true               | true
}

// Each round has a square of its own in the fourth row, and another in the fifth.
fn make(tab: BrowserTab, change: Change, round: Int) {
  column = "ABCDEFGHI"[round..round + 1]
  tab.click(if change == :belt { "Play the order" } else { "Edit the order" })
  match change {
    :title => tab.type("Title", column)
    :deadline => tab.type("Tray A by tick", "{round + 3}")
    :stock => tab.type("Copiers", if tab.value("Copiers") == "0" { "1" } else { "0" })
    :stamp => tab.click("Blue")
    :crate | :belt => tab.press_in(square("{column}4"), "enter")
    :crate_on_a_belt => tab.press_in(square("{column}5"), "enter")
  }
}

fn pieces_in(tab: BrowserTab) -> List<Text> { [standing_on(tab, "A1"), figures(tab)[0]] }

test "Undo and Redo end just when another tab changes the pieces, wherever this tab is" {
  set_time_limit(2m)
  is_away = each(false, true)
  var rng = random.new(u32(each(1, 2))), changes = List<Change>()
  changes.extend(Change.all)
  rng.shuffle(edit changes)
  (tab, other_tab) = (early_bird.open(form: early_bird.each_form()), open_tab("/"))
  player.lay(tab, "A5", "right ".repeat(8))
  for round, change in changes {
    // This leaves one step to undo, and one to redo.
    var versions: List<List<Text>> = [pieces_in(tab)]
    for _ in 0..2 {
      tab.press_in(square("A1"), "enter")
      versions.push(pieces_in(tab))
    }

    tab.click("Undo")
    if is_away { tab.click("Order 1") } else { player.start(tab) }
    make(other_tab, change, round)
    if is_away { player.open_own(tab, 1) }
    expect tab.is_visible("What will come out?")
      == (is_away or change.alters_terms or change.alters_pieces)
    expect tab.is_disabled("Undo") == change.alters_pieces
    expect tab.is_disabled("Redo") == change.alters_pieces
    if change.alters_pieces { continue }
    for (control, version) in [("Redo", 2), ("Undo", 1), ("Undo", 0)] {
      tab.click(control)
      expect pieces_in(tab) == versions[version]
    }
  }
}

// The rest of this file is a model of Undo in the twelve, where each has its own past and future.

type Move = build | reset | undo | redo | go_to_other_order | build_in_other_tab

data Versions { past: List<Text> = [], future: List<Text> = [] }

fn version_in(tab: BrowserTab) -> Text { "{standing_on(tab, "A1")}, of {figures(tab)[0]} pieces" }

test "Undo and Redo reach each version of an order since another tab last changed it" {
  set_time_limit(2m)
  seed = u32(each(1, 2, 3, 4, 5, 6))
  var rng = random.new(seed), orders = [Versions {}, Versions {}], open = 0
  var bare_squares: List<Text> = ["C5", "D5", "E5"]
  (tab, other_tab) = (open_tab("/"), open_tab("/"))
  for _ in 0..30 {
    before = version_in(tab)
    move = Move.all[rng.below(Move.all.size)]
    match move {
      :build | :reset => {
        if move == :reset and tab.is_disabled("Reset the room") { continue }
        tab.press_in(if move == :reset { "Reset the room" } else { square("A1") }, "enter")
        orders[open] = Versions { past: orders[open].past + [before] }
      }
      :undo => {
        wanted = orders[open].past.pop() else continue
        tab.click("Undo")
        orders[open].future.push(before)
        expect version_in(tab) == wanted
      }
      :redo => {
        wanted = orders[open].future.pop() else continue
        tab.click("Redo")
        orders[open].past.push(before)
        expect version_in(tab) == wanted
      }
      :go_to_other_order => {
        open = 1 - open
        tab.click("Order {open + 1}")
      }
      :build_in_other_tab => {
        name = bare_squares.pop() else continue
        changed = rng.below(2)
        other_tab.click("Order {changed + 1}")
        other_tab.press_in(square(name), "enter")
        orders[changed] = Versions {}
      }
    }

    expect tab.is_disabled("Undo") == orders[open].past.is_empty()
    expect tab.is_disabled("Redo") == orders[open].future.is_empty()
  }
}
