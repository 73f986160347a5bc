import random
import test_tabs { BrowserTab, open_tab, wait }
import ./player { figures, lay, square, standing_on }

with test_tabs

test "each level's machine, and the level that's open, outlast a reload" {
  tab = open_tab("/")
  lay(tab, "A1", "right")
  tab.click("Order 2")
  lay(tab, "A1", "down")
  tab.reload()
  expect tab.is_visible("By Return of Post") and standing_on(tab, "A1") == "belt facing south"
  tab.click("Order 1")
  expect standing_on(tab, "A1") == "belt facing east"
}

test "only a machine that works is scored, and the best score is kept" {
  tab = open_tab("/")
  player.start(tab)
  expect figures(tab) == ["4", "7", "–"]

  player.finish_first_machine(tab)
  lay(tab, "A1", "right")
  player.start(tab)
  expect figures(tab) == ["9", "7", "9"] and tab.is_visible("Order 1 solved")
  tab.click("Undo")
  player.start(tab)
  tab.click("Redo")
  player.start(tab)
  tab.reload()
  expect figures(tab) == ["9", "7", "7"] and tab.is_visible("Order 1 solved at par")
}

test "two tabs on different levels keep each other's work" {
  first = open_tab("/")
  second = open_tab("/")
  second.click("Order 2")
  lay(first, "A1", "right")
  lay(second, "A1", "down")
  expect first.is_enabled("Undo")
  first.click("Order 2")
  second.click("Order 1")
  expect standing_on(first, "A1") == "belt facing south"
  expect standing_on(second, "A1") == "belt facing east"
}

test "another tab's change to this machine stops it, and can't be undone from here" {
  first = open_tab("/")
  second = open_tab("/")
  player.finish_first_machine(first)
  first.click("Start the machine")
  lay(second, "F3", "up")
  wait(2s)
  expect standing_on(first, "F3") == "belt facing north" and first.is_disabled("Undo")
  expect first.is_visible("What will come out?")
}

test "saved pieces that break a level's rules are left out" {
  tab = open_tab("/")
  belt = `{"part":"belt","facing":"west"}`
  copier = `{"part":"copier","facing":"west"}`
  tab.store(
    :local,
    "logbook",
    `{"machines":{"yesterdays-post":` + "[[0,{belt}],[1,{copier}],[22,{belt}]]" + `}}`,
  )
  tab.reload()
  expect ["A1", "B1", "E3"].map(name => standing_on(tab, name))
    == ["belt facing west", "bare floor", "chute facing east"]
}

test "a saved piece that can't be read doesn't cost another order its machine or its score" {
  tab = open_tab("/")
  player.finish_first_machine(tab)
  player.start(tab)
  tab.click("Order 2")
  tab.click("Reply stamper")
  lay(tab, "A1", "down")
  tab.click("Order 1 solved at par")
  text = try tab.stored(:local, "logbook")
  expect text.contains("stamper")
  tab.store(:local, "logbook", text.replace("stamper", "shredder"))
  tab.reload()
  expect figures(tab) == ["7", "7", "7"]
}

test "the player is told if none of their work can be read" {
  warning = "Your saved machines and scores couldn’t be read, so the game has started afresh."
  tab = open_tab("/")
  expect not tab.is_visible(warning)
  tab.store(:local, "logbook", each("torn", "[]", `{"machines":{"yesterdays-post":[[0,`))
  tab.reload()
  expect tab.is_visible(warning)
}

test "a level can still be solved when the storage is damaged or full" {
  tab = open_tab("/")
  if each(true, false) { tab.store(:local, "logbook", "torn") } else { tab.set_storage_full(true) }
  tab.reload()
  player.finish_first_machine(tab)
  player.start(tab)
  expect player.verdict(tab)[0] == "Delivered"
}

// The rest of this file is a model of Undo, in which each order has its own past and future.

type Move = build | reset | undo | redo | go_to_other_order | build_in_other_tab

data Versions { past: List<Text> = [], future: List<Text> = [] }

fn version_in(tab: BrowserTab) -> Text { "{standing_on(tab, "A1")}, of {figures(tab)[0]} pieces" }

test "Undo and Redo reach each version of an order since another tab last changed it" {
  set_time_limit(2m)
  seed = u32(each(1, 2, 3, 4, 5, 6))
  var rng = random.new(seed), orders = [Versions {}, Versions {}], open = 0
  var bare_squares: List<Text> = ["C5", "D5", "E5"]
  (tab, other_tab) = (open_tab("/"), open_tab("/"))
  for _ in 0..30 {
    before = version_in(tab)
    move = Move.all[rng.below(Move.all.size)]
    match move {
      :build | :reset => {
        if move == :reset and tab.is_disabled("Reset the room") { continue }
        tab.press_in(if move == :reset { "Reset the room" } else { square("A1") }, "enter")
        orders[open] = Versions { past: orders[open].past + [before] }
      }
      :undo => {
        wanted = orders[open].past.pop() else continue
        tab.click("Undo")
        orders[open].future.push(before)
        expect version_in(tab) == wanted
      }
      :redo => {
        wanted = orders[open].future.pop() else continue
        tab.click("Redo")
        orders[open].past.push(before)
        expect version_in(tab) == wanted
      }
      :go_to_other_order => {
        open = 1 - open
        tab.click("Order {open + 1}")
      }
      :build_in_other_tab => {
        name = bare_squares.pop() else continue
        changed = rng.below(2)
        other_tab.click("Order {changed + 1}")
        other_tab.press_in(square(name), "enter")
        orders[changed] = Versions {}
      }
    }

    expect tab.is_disabled("Undo") == orders[open].past.is_empty()
    expect tab.is_disabled("Redo") == orders[open].future.is_empty()
  }
}
