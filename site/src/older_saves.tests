// Saves that earlier versions of the page wrote. The first had only a logbook, which also said
// which order was open. The next kept all of the player's own orders under the one key "orders".
import test_tabs { BrowserTab, css, open_blank_tab, open_tab }
import ./early_bird { link_titled }
import ./player { crates, expect_par, figures, lay, square, standing_on, titles_listed }

with test_tabs

// A save from when all of the orders shared a key, with the last of them open.
fn open_older_save(lines: [Text]) -> BrowserTab {
  tab = open_blank_tab()
  tab.store(:local, "orders", lines.join("\n"))
  tab.store(:local, "logbook", `{"open_level":"Ant"}`)
  tab.visit("/")
  tab
}

fn line_for(title: Str) -> Text {
  early_bird.line_of(title, early_bird.solved()).replace("Early Bird", title)
}

test "a save from before there were written orders still opens" {
  tab = open_tab("/")
  tab.store(
    :local,
    "logbook",
    `{"open_level":"return-of-post","machines":{"return-of-post":`
      + `[[0,{"part":{"stamper":"reply"},"facing":"south"}]]},"fewest_pieces":{"return-of-post":8}}`,
  )
  tab.reload()
  expect figures(tab) == ["1", "6", "8"] and standing_on(tab, "A1") == "reply stamper facing south"
  expect tab.count(css(".toast")) == 0
}

test "an order that was saved before there were finishing touches keeps its par through one" {
  floors = `"floor",`.repeat(18)
  letter = `"letter":{"is_reply":false,"is_red":false,"is_blue":false}`
  belt = `{"part":"belt","facing":"east"}`
  tab = open_blank_tab()
  tab.store(
    :local,
    "orders",
    `["early-bird",{"wording":{"title":"Early Bird","story":"","hint":""},"draft":{"layout":[`
      + floors
      + `{"slot":"east"},"floor","floor",{"chute":"east"},"floor",{"tray":"a"},`
      + floors
      + `"floor","floor","floor"],"stock":[],"chosen_stamps":[],`
      + `"mailbags":[{"post":[{"tick":5,`
      + letter
      + `}],"order":{"a":{`
      + letter
      + `,"by_tick":2}}}]},"is_received":false,"pieces":[],`
      + `"solution":[[19,`
      + belt
      + `],[20,`
      + belt
      + `],[22,`
      + belt
      + `]]}]`,
  )
  tab.visit("/")
  player.open_own(tab, 1)
  tab.click("Edit the order")
  lay(tab, "A1", "right")
  expect crates(tab) == 2
  expect_par(tab, 3)
}

test "an older save keeps its orders in their places, and new ones follow as they come" {
  tab = open_older_save(["Cat", "Bee", "Ant"].map(title => line_for(title)))
  expect player.title_in(tab) == "Ant" and figures(tab) == ["3", "3", "3"]
  tab.press_in(square("A1"), "enter")
  player.delete_titled(tab, "Bee")
  tab.click("Write an order")
  var wanted: List<Text> = ["Cat", "Ant", "Ant"]
  for number in reverse 0..10 {
    tab.visit(link_titled("No. {number}"))
    wanted.push("No. {number}")
  }

  tab.reload()
  expect titles_listed(tab) == wanted and player.title_in(tab) == "No. 0"
  player.open_own(tab, 2)
  expect figures(tab) == ["4", "3", "3"]
}

test "an order that can't be read outlasts a link, and is dropped at the next change" {
  tab = open_older_save(["torn", line_for("Ant")])
  tab.visit(link_titled("Bee"))
  expect (try tab.stored(:local, "orders")).starts_with("torn")
  tab.press_in(square("A1"), "enter")
  expect tab.stored(:local, "orders") == line_for("Ant")
}

test "a change keeps what another tab saved while this one wasn't listening" {
  tab = open_older_save([line_for("Ant")])
  tab.store(:local, "orders", "{line_for("Ant")}\n{line_for("Bee")}", is_heard: false)
  tab.press_in(square("A1"), "enter")
  tab.reload()
  expect titles_listed(tab) == ["Ant", "Bee"] and figures(tab)[0] == "4"
}
