import test_tabs { css }
import ./early_bird { editing }
import ./player { figures, lay, own_orders, standing_on, verdict }

with test_tabs

test "an earlier deadline withdraws the verdict, the solved mark, the score and the par" {
  tab = editing()
  player.start(tab)
  expect tab.count(css(".slip .postmark")) == 1
  tab.type("Tray A by tick", "1")
  expect verdict(tab)[0] == "What will come out?" and tab.count(css(".slip .postmark")) == 0
  expect figures(tab) == ["3", "–", "–"] and own_orders(tab)[1] == "Written by you"
  player.start(tab)
  expect verdict(tab)[1]
    .ends_with("Tray A gets a plain question at tick 2, but needs it by tick 1.")
}

test "a red question is listed by its tick, brings in red, and can't share a tick" {
  tab = editing()
  tab.click("Add a letter")
  tab.type("Letter 2", "a red question")
  tab.type("Letter 2 at tick", "3")
  expect tab.texts(css(".slip li"))[0] == "Post a red question at tick 3"
  expect tab.is_checked("Red") and tab.is_disabled("Red")
  player.start(tab)
  expect tab.texts(css(".outcome"))
    == ["Contradiction", "Contradiction", "Fits, but fails the order"]
  expect verdict(tab)[1].ends_with("Tray A gets a red question instead of a plain question.")

  tab.type("Letter 2 at tick", "5")
  tab.press_in("Add a letter", "s")
  expect verdict(tab) == ["This order can’t be started", "Two letters are due at tick 5."]
  expect tab.is_disabled("Start the machine") and tab.count(css(".slip li")) == 3
  tab.click("Remove letter 2")
  expect tab.is_enabled("Start the machine") and not tab.is_checked("Red")
}

test "there can be two mailbags of four letters, each with its own wishes" {
  tab = editing()
  for _ in 0..3 { tab.click("Add a letter") }
  expect not tab.is_visible("Add a letter") and tab.is_enabled("Start the machine")
  tab.click("Add a mailbag")
  expect not tab.is_visible("Add a mailbag")
  tab.type(css("[data-mailbag='2'] [aria-label='Tray B wants']"), "a blue question")
  expect verdict(tab)[1..] == [
    "Mailbag 2: A letter is wanted in tray B, which is missing.",
    "Mailbag 2: Tray B wants the blue stamp, which doesn’t exist.",
  ]
  tab.click("Remove mailbag 1")
  expect not tab.is_visible("Remove mailbag 1")
  expect tab.texts(css(".slip li"))
    == ["Post nothing all day", "Tray A nothing all day", "Tray B a blue question by tick 16"]
  tab.type("Tray B wants", "stays empty")
  expect tab.is_enabled("Start the machine")
}

test "a cut in stock takes the last piece laid, which Undo brings back only once it's stocked" {
  tab = editing()
  tab.type("Copiers", "2")
  for control in ["Play the order", "Copier"] { tab.click(control) }
  for name in ["B1", "A1"] { lay(tab, name, "down") }
  tab.click("Edit the order")
  tab.type("Copiers", "1")
  expect [standing_on(tab, "A1"), standing_on(tab, "B1")] == ["bare floor", "copier facing south"]

  is_restocked = each(false, true)
  if is_restocked { tab.type("Copiers", "2") }
  for control in ["Play the order", "Undo"] { tab.click(control) }
  expect figures(tab)[0] == if is_restocked { "5" } else { "3" }
  tab.click("Redo")
  expect [standing_on(tab, "A1"), standing_on(tab, "B1")] == ["bare floor", "copier facing south"]
}

test "the form never comes between the room and its tracks or its tries" {
  tab = editing()
  tab.click("Add a mailbag")
  player.start(tab)
  for width in [1366, 1000, 390] {
    tab.resize(width, 768)
    form = tab.bounding_box(css(".terms"))
    room = tab.bounding_box(css(".frame"))
    for shown in [".tracks", ".findings"] {
      box = tab.bounding_box(css(shown))
      expect box.y + box.height <= form.y or (box.x >= form.x + form.width and box.y < form.y)
    }

    expect room.y + room.height <= form.y and not tab.overflows_horizontally(css("html"))
  }
}
