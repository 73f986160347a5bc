import test_tabs { css, open_tab, wait }
import ./player

with test_tabs

test "the first order is on the desk when the page opens" {
  tab = open_tab("/")
  expect player.title_in(tab) == "Yesterday’s Post"
  expect tab.texts(css(".slip li"))
    == ["Post a plain question at tick 5", "Tray A a plain question by tick 4"]
}

test "README.md's examples go as it says" {
  delivered: List<Text> = ["Delivered", "One history fits, and it fills the order."]
  tab = open_tab("/")
  player.drag_along(tab, "E3 F3 G3 H3 H4")
  expect ["F3", "G3", "H3"].map(name => player.standing_on(tab, name))
    == ["belt facing east", "belt facing east", "belt facing south"]
  player.start(tab)
  expect player.verdict(tab) == delivered and player.figures(tab) == ["7", "7", "7"]
  expect tab.texts(css(".outcome")) == ["Contradiction", "Fits, and delivers"]

  for control in ["Write an order", "Play the order"] { tab.click(control) }
  player.drag_along(tab, "A2 E2 E3 H3 H4")
  player.start(tab)
  expect player.verdict(tab) == delivered and player.figures(tab) == ["7", "7", "7"]
  friend = open_tab(player.sent_from(tab), browser: "friend")
  expect player.own_orders(friend) == ["Yesterday’s Post", "Sent to you · par 7"]
}

test "an order lists each mailbag, and the trays that have to stay empty" {
  tab = open_tab("/")
  tab.click("Order 3")
  expect tab.texts(css(".slip li")) == [
    "Post a red question at tick 6",
    "Tray A a red reply by tick 5",
    "Tray B nothing all day",
    "Post a plain question at tick 6",
    "Tray A nothing all day",
    "Tray B a plain question by tick 5",
  ]
}

test "the second order can be solved with the keyboard alone" {
  tab = open_tab("/")
  tab.press_in("Order 1", "right")
  player.lay(tab, "C2", "down down right")
  tab.press("2")
  tab.press("shift+right")
  tab.press("1")
  player.lay(tab, "E4", "up right")
  tab.press("s")
  wait(600ms)
  expect player.verdict(tab)[0] == "Delivered"
  tab.press(",")
  tab.press(".")
  expect tab.texts(css(".narration")) == ["Tick 1 A plain reply lands in tray A."]
}

test "Escape abandons a drag" {
  tab = open_tab("/")
  player.hold_along(tab, "F3 H3")
  tab.press("escape")
  tab.pointer_up()
  expect player.standing_on(tab, "F3") == "bare floor"
}

test "the rules open and close, and the shortcuts rest meanwhile" {
  tab = open_tab("/")
  tab.click("Rules")
  expect tab.count(css("dialog")) == 1
  tab.press("s")
  tab.click("Close")
  expect tab.count(css("dialog")) == 0 and tab.is_visible("What will come out?")
}

test "the busiest level fits a phone, a tablet and a laptop" {
  tab = open_tab("/")
  tab.click("Order 12")
  player.start(tab)
  for width in [360, 850, 1280] {
    tab.resize(width, 800)
    expect not tab.overflows_horizontally(css("html"))
  }
}

test "random clicks and keys never break the page" {
  set_time_limit(2m)
  open_tab("/").run_random_steps(150)
}
