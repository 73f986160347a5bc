import test_tabs { open_tab }
import ./player { figures, lay, standing_on }

with test_tabs

test "each level's machine, and the level that's open, outlast a reload" {
  tab = open_tab("/")
  lay(tab, "A1", "right")
  tab.click("Order 2")
  lay(tab, "A1", "down")
  tab.reload()
  expect tab.is_visible("By Return of Post") and standing_on(tab, "A1") == "belt facing south"
  tab.click("Order 1")
  expect standing_on(tab, "A1") == "belt facing east"
}

test "only a machine that works is scored, and the best score is kept" {
  tab = open_tab("/")
  player.start(tab)
  expect figures(tab) == ["4", "7", "–"]

  player.finish_first_machine(tab)
  lay(tab, "A1", "right")
  player.start(tab)
  expect figures(tab) == ["9", "7", "9"] and tab.is_visible("Order 1 solved")
  tab.click("Undo")
  player.start(tab)
  tab.click("Redo")
  player.start(tab)
  tab.reload()
  expect figures(tab) == ["9", "7", "7"] and tab.is_visible("Order 1 solved at par")
}

test "saved pieces that break a level's rules are left out" {
  tab = open_tab("/")
  belt = `{"part":"belt","facing":"west"}`
  copier = `{"part":"copier","facing":"west"}`
  tab.store(
    :local,
    "logbook",
    `{"machines":{"yesterdays-post":` + "[[0,{belt}],[1,{copier}],[22,{belt}]]" + `}}`,
  )
  tab.reload()
  expect ["A1", "B1", "E3"].map(name => standing_on(tab, name))
    == ["belt facing west", "bare floor", "chute facing east"]
}

test "a saved piece that can't be read doesn't cost another order its machine or its score" {
  tab = open_tab("/")
  player.finish_first_machine(tab)
  player.start(tab)
  tab.click("Order 2")
  tab.click("Reply stamper")
  lay(tab, "A1", "down")
  tab.click("Order 1 solved at par")
  text = try tab.stored(:local, "logbook")
  expect text.contains("stamper")
  tab.store(:local, "logbook", text.replace("stamper", "shredder"))
  tab.reload()
  expect figures(tab) == ["7", "7", "7"]
}

test "the player is told if none of their work can be read" {
  warning = "Your saved machines and scores couldn’t be read, so the game has started afresh."
  tab = open_tab("/")
  expect not tab.is_visible(warning)
  tab.store(:local, "logbook", each("torn", "[]", `{"machines":{"yesterdays-post":[[0,`))
  tab.reload()
  expect tab.is_visible(warning)
}

test "a level can still be solved when the storage is damaged or full" {
  tab = open_tab("/")
  if each(true, false) { tab.store(:local, "logbook", "torn") } else { tab.set_storage_full(true) }
  tab.reload()
  player.finish_first_machine(tab)
  player.start(tab)
  expect player.verdict(tab)[0] == "Delivered"
}
