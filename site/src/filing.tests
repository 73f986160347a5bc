import test_tabs { BrowserTab, css, open_blank_tab, open_tab }
import ./early_bird { link_titled }
import ./player { figures, square, standing_on, titles_listed }

with test_tabs

// A save from when all of the orders shared a key, with the last of them open.
fn open_older_save(lines: [Text]) -> BrowserTab {
  tab = open_blank_tab()
  tab.store(:local, "orders", lines.join("\n"))
  tab.store(:local, "logbook", `{"open_level":"Ant"}`)
  tab.visit("/")
  tab
}

fn line_for(title: Str) -> Text {
  early_bird.line_of(title, early_bird.solved()).replace("Early Bird", title)
}

test "an older save keeps its orders in their places, and new ones follow as they come" {
  tab = open_older_save(["Cat", "Bee", "Ant"].map(title => line_for(title)))
  expect player.title_in(tab) == "Ant" and figures(tab) == ["3", "3", "3"]
  tab.press_in(square("A1"), "enter")
  player.delete_titled(tab, "Bee")
  tab.click("Write an order")
  var wanted: List<Text> = ["Cat", "Ant", "Ant"]
  for number in reverse 0..10 {
    tab.visit(link_titled("No. {number}"))
    wanted.push("No. {number}")
  }

  tab.reload()
  expect titles_listed(tab) == wanted and player.title_in(tab) == "No. 0"
  player.open_own(tab, 2)
  expect figures(tab) == ["4", "3", "3"]
}

test "an order that can't be read outlasts a link, and is dropped at the next change" {
  tab = open_older_save(["torn", line_for("Ant")])
  tab.visit(link_titled("Bee"))
  expect (try tab.stored(:local, "orders")).starts_with("torn")
  tab.press_in(square("A1"), "enter")
  expect tab.stored(:local, "orders") == line_for("Ant")
}

test "what couldn't be saved is reported, and is saved at the next change that has room" {
  notice = "Your changes couldn’t be saved on this device."
  tab = early_bird.open(form: early_bird.each_form())
  expect not tab.is_visible(notice)
  tab.set_storage_full(true)
  tab.visit(link_titled("Bee"))
  expect tab.is_visible(notice)
  for name in ["A1", "B1"] { tab.press_in(square(name), "enter") }
  expect tab.count(css(".toast")) == 1
  tab.set_storage_full(false)
  player.open_own(tab, 1)
  tab.click("Reset the room")
  expect not tab.is_visible(notice)
  tab.reload()
  player.open_own(tab, 2)
  expect player.title_in(tab) == "Bee" and figures(tab) == ["2", "3", "–"]
}

test "a change keeps what another tab saved while this one wasn't listening" {
  tab = open_older_save([line_for("Ant")])
  tab.store(:local, "orders", "{line_for("Ant")}\n{line_for("Bee")}", is_heard: false)
  tab.press_in(square("A1"), "enter")
  tab.reload()
  expect titles_listed(tab) == ["Ant", "Bee"] and figures(tab)[0] == "4"
}

test "an order that's deleted and received again starts afresh, with nothing to undo" {
  tab = open_tab(link_titled("Bee"))
  tab.press_in(square("A1"), "enter")
  tab.click("Reset the room")
  player.delete_titled(if each(true, false) { tab } else { open_tab("/") }, "Bee")
  tab.visit(link_titled("Bee"))
  expect figures(tab) == ["0", "3", "–"] and tab.is_disabled("Undo")
}

test "a link whose order has lost its par gives a whole one, and leaves the other's machine" {
  tab = open_tab(link_titled("Bee"))
  tab.press_in(square("A1"), "enter")
  key = try player.newest_orders_key(tab)
  tab.store(:local, key, player.saves(tab)[key].replace("[22,", "[45,"))
  tab.visit(link_titled("Bee"))
  expect figures(tab) == ["0", "3", "–"] and titles_listed(tab) == ["Bee", "Bee"]
  player.open_own(tab, 1)
  expect standing_on(tab, "A1") == "belt facing east"
}
