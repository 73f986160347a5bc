// Saves that earlier versions of the page wrote. The first had only a logbook, which also said
// which order was open. The next kept all of the player's own orders under the one key "orders".
import test_tabs { BrowserTab, css, open_blank_tab, open_tab }
import ./early_bird { link_titled }
import ./player { crates, expect_par, figures, lay, square, standing_on, titles_listed }

with test_tabs

// A save from when all of the orders shared a key.
fn open_older_save(lines: [Text], open_id: Str = "Ant") -> BrowserTab {
  tab = open_blank_tab()
  tab.store(:local, "orders", lines.join("\n"))
  tab.store(:local, "logbook", "\{\"open_level\":\"{open_id}\"}")
  tab.visit("/")
  tab
}

fn line_for(title: Str) -> Text {
  early_bird.line_of(title, early_bird.solved()).replace("Early Bird", title)
}

test "a save from before there were written orders still opens" {
  tab = open_tab("/")
  tab.store(
    :local,
    "logbook",
    `{"open_level":"return-of-post","machines":{"return-of-post":`
      + `[[0,{"part":{"stamper":"reply"},"facing":"south"}]]},"fewest_pieces":{"return-of-post":8}}`,
  )
  tab.reload()
  expect figures(tab) == ["1", "6", "8"] and standing_on(tab, "A1") == "reply stamper facing south"
  expect tab.count(css(".toast")) == 0
}

test "an order that was saved before there were finishing touches keeps its par through one" {
  tab = open_blank_tab()
  tab.store(:local, "orders", early_bird.first_saved_line())
  tab.visit("/")
  player.open_own(tab, 1)
  tab.click("Edit the order")
  lay(tab, "A1", "right")
  expect crates(tab) == 2
  expect_par(tab, 3)
}

test "an older save keeps its orders in their places, and new ones follow as they come" {
  tab = open_older_save(["Cat", "Bee", "Ant"].map(title => line_for(title)))
  expect player.title_in(tab) == "Ant" and figures(tab) == ["3", "3", "3"]
  tab.press_in(square("A1"), "enter")
  player.delete_titled(tab, "Bee")
  tab.click("Write an order")
  var wanted: List<Text> = ["Cat", "Ant", "Ant"]
  for number in reverse 0..10 {
    tab.visit(link_titled("No. {number}"))
    wanted.push("No. {number}")
  }

  tab.reload()
  expect titles_listed(tab) == wanted and player.title_in(tab) == "No. 0"
  player.open_own(tab, 2)
  expect figures(tab) == ["4", "3", "3"]
}

test "an order that can't be read outlasts a link, and is dropped at the next change" {
  tab = open_older_save(["torn", line_for("Ant")])
  tab.visit(link_titled("Bee"))
  expect (try tab.stored(:local, "orders")).starts_with("torn")
  tab.press_in(square("A1"), "enter")
  expect tab.stored(:local, "orders") == line_for("Ant")
}

test "a change keeps what another tab saved while this one wasn't listening" {
  tab = open_older_save([line_for("Ant")])
  tab.store(:local, "orders", "{line_for("Ant")}\n{line_for("Bee")}", is_heard: false)
  tab.press_in(square("A1"), "enter")
  tab.reload()
  expect titles_listed(tab) == ["Ant", "Bee"] and figures(tab)[0] == "4"
}

test "the logbook says which order is open only until another is opened" {
  tab = open_older_save([line_for("Early Bird")], open_id: "return-of-post")
  expect tab.is_visible("Order no. 2")
  tab.click("Order 5")
  tab.reload()
  expect tab.is_visible("Order no. 5")
  player.open_own(tab, 1)
  player.delete_titled(tab, "Early Bird")
  tab.reload()
  expect tab.is_visible("Order no. 1")
}

test "torn orders of both forms are counted together, and stay until an order is written" {
  notice = "2 of your orders couldn’t be read, and had to be left out."
  tab = open_blank_tab()
  tab.store(:local, "orders", "{line_for("Early Bird")}\n{line_for("Ant")[..40]}")
  tab.store(:local, "orders/1/Bee", line_for("Bee")[..40])
  tab.visit("/")
  expect tab.is_visible(notice)
  tab.press_in(square("A1"), "enter")
  tab.reload()
  expect tab.is_visible(notice) and figures(tab)[0] == "5"
  tab.click("Write an order")
  tab.reload()
  expect tab.count(css(".toast")) == 0
  expect player.own_orders(tab)
    == ["Early Bird", "Written by you · par 3 · your best 3", "Yesterday’s Post", "Written by you"]
}
