import test_tabs { BrowserTab, css, open_tab, wait }
import ./player

with test_tabs

const idle = "What will come out?"

test "the first machine fits, but fails the order until it's finished" {
  tab = open_tab("/")
  expect tab.texts(css(".outcome")) == ["Nothing", "A plain question"]
  player.start(tab)
  expect player.verdict(tab) == [
    "Order not filled",
    "One history fits, but the order fails when a plain question comes out. Tray A never gets a plain question.",
  ]
  expect not tab.is_visible("Next order")

  player.finish_first_machine(tab)
  player.start(tab)
  expect player.verdict(tab) == ["Delivered", "One history fits, and it fills the order."]
  expect tab.is_visible("Nothing out, a plain question in: Contradiction")
  expect tab.is_visible("A plain question out, a plain question in: Fits, and delivers")
  tab.click("Next order")
  expect player.title_in(tab) == "By Return of Post" and tab.is_visible(idle)
}

test "the letter is seen to be delivered before it arrives, and then to go down the chute" {
  tab = open_tab("/")
  player.finish_first_machine(tab)
  player.start(tab)
  expect place_of_letter(tab).contains("450px 250px")
  wait(tick_time * 4 + 100ms)
  expect place_of_letter(tab).contains("750px 371px") and tab.count(css(".traveler")) == 1
  wait(tick_time)
  expect place_of_letter(tab).contains(" 50px 150px") and tab.count(css(".traveler")) == 0
  wait(1m)
  expect tab.count(css(".entering")) == 1 and tab.count(css(".delivered")) == 1
}

fn place_of_letter(tab: BrowserTab) -> Text {
  tab.attribute(css(".letter"), "style") else panic("the letter has no place")
}

test "one history that delivers doesn't solve a level where others fit and fail" {
  tab = open_tab("/")
  tab.click("Order 8")
  player.start(tab)
  expect player.verdict(tab)[0] == "Order not filled"
  expect tab.texts(css(".outcome"))
    == List<Text>.filled(4, "Fits, but fails the order") + ["Fits, and delivers"]
}

test "each mailbag's candidates are tried separately" {
  tab = open_tab("/")
  tab.click("Order 3")
  player.lay(tab, "B3", "right")
  player.start(tab)
  expect tab.texts(css(".finding b")).join("") == "≠≠=≠≠" + "≠=≠≠≠"
}

test "changing the machine withdraws its verdict, even one that's still on its way" {
  tab = open_tab("/")
  player.finish_first_machine(tab)
  tab.click("Start the machine")
  wait(each(150ms, 2s))
  tab.click(each("Undo", "Reset the room", "Order 2"))
  wait(5s)
  expect tab.is_visible(idle) and tab.count(css(".letter")) == 0
}

test "starting twice tries each candidate once" {
  tab = open_tab("/")
  tab.click("Start the machine")
  wait(150ms)
  player.start(tab)
  wait(1m)
  expect tab.texts(css(".outcome")) == ["Contradiction", "Fits, but fails the order"]
}

test "a try that's clicked before the verdict is in goes on playing" {
  tab = open_tab("/")
  tab.click("Order 12")
  tab.click("Start the machine")
  wait(500ms)
  tab.click("A plain question out, nothing in: Contradiction")
  wait(1s)
  expect tab.texts(css(".caption"))[0]
    == "Suppose a plain question comes out. Then nothing goes in."
}

test "whenever the player holds a history at a tick, it stays there" {
  tab = open_tab("/")
  tab.click("Order 8")
  for tries_shown in 1..=6 {
    tab.click("Start the machine")
    wait(time_to_try * tries_shown + 10ms)
    tab.click(css(".findings h3 + button"))
    for _ in 0..tries_shown { tab.press(".") }
    held = tab.texts(css(".tracks"))
    wait(5s)
    expect tab.texts(css(".tracks")) == held and tab.is_visible("Tick {tries_shown}")
    expect player.verdict(tab)[0] == "Order not filled"
  }
}
