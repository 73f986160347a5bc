import test_tabs { BrowserTab, css, open_tab, wait }
import ./player

with test_tabs

fn letter_in(tab: BrowserTab, place: Str) -> Text? {
  tab.attribute(css("{place} .envelope"), "data-letter")
}

fn narration(tab: BrowserTab) -> Text { tab.texts(css(".narration")).join("") }
fn has_arrow(tab: BrowserTab, route: Str) -> Bool { tab.count(css("[data-return='{route}']")) == 1 }

fn started(order: Str) -> BrowserTab {
  tab = open_tab("/")
  tab.click(order)
  player.start(tab)
  tab
}

test "a paradox is shown on two tracks, each of which leads to the other" {
  tab = started("Order 5")
  expect player.verdict(tab)[0] == "Paradox"
  expect tab.texts(css(".caption")) == [
    "Suppose nothing comes out. Then a plain question goes in.",
    "So a plain question came out instead. But then nothing goes in.",
  ]
  expect letter_in(tab, ".upper .out") == "nothing"
    and letter_in(tab, ".upper .in") == "a plain question"
  expect letter_in(tab, ".lower .out") == "a plain question"
    and letter_in(tab, ".lower .in") == "nothing"
  expect has_arrow(tab, "upper to lower") and has_arrow(tab, "lower to upper")
  expect tab.texts(css(".upper .marker")) == ["post"]
  expect tab.texts(css(".lower .marker")) == ["tray A", "post", "tray A"]
  expect tab.texts(css(".lower [data-tick='7'] .marker")) == ["tray A"]
}

test "both tracks are played in turn, and can be compared at one tick" {
  tab = started("Order 5")
  wait(1m)
  expect narration(tab) == "Tick 10 Nothing goes into the chute."
  tab.type("Tick", "3")
  expect narration(tab) == "Tick 3 A plain question lands in tray A."
  expect tab.count(css(".frame .raised")) == 1
  tab.click("Suppose nothing comes out. Then a plain question goes in.")
  expect narration(tab) == "Tick 3" and tab.count(css(".frame .raised")) == 0
}

test "a history that fits has one track, and a rejected guess can be looked into" {
  tab = started("Order 1")
  expect has_arrow(tab, "upper to upper") and tab.count(css(".lower")) == 0
  expect tab.texts(css(".caption")) == [
    "A plain question comes out at tick 0, and a plain question goes in at tick 10.",
    "Tray A never gets a plain question.",
  ]
  expect tab.texts(css(".marker")) == ["floor", "post"]

  tab.click("Nothing out, a plain question in: Contradiction")
  expect tab.is_visible(
    "So a plain question came out instead. That’s a different history, and it fits."
  )
  expect has_arrow(tab, "lower to lower") and not has_arrow(tab, "lower to upper")
}

test "a history can be paused, resumed and played again" {
  tab = started("Order 1")
  wait(1100ms)
  tab.click("Pause")
  wait(5s)
  expect tab.value("Tick") == "2"
  tab.click("Play")
  wait(1m)
  expect narration(tab) == "Tick 10 A plain question goes into the chute."
  tab.click("Play")
  expect narration(tab) == "Tick 0 A plain question comes out of the chute."
}

test "every history that fits gets its turn" {
  tab = started("Order 8")
  var seen = Set<Text>()
  for _ in 0..20 {
    seen.add(letter_in(tab, ".upper .out") else "")
    wait(2s)
  }

  expect seen.size == 5 and tab.is_visible("Play")
}

test "choosing a contradiction again between its tracks starts it over" {
  tab = started("Order 5")
  wait(5600ms)
  tab.click("Nothing out, a plain question in: Contradiction")
  wait(2100ms)
  expect narration(tab) == "Tick 4 A plain question arrives in the post."
  expect tab.count(css(".frame .raised")) == 0
}

test "all sixteen ticks show on a phone, with no history, one track or two" {
  tab = open_tab("/")
  tab.resize(320, 700)
  if each(none, some("Order 1"), some("Order 5")) is some(order) {
    tab.click(order)
    player.start(tab)
  }

  last = tab.bounding_boxes(css(".count", text: "16"))
  expect not last.is_empty() and last.all(box => box.x + box.width <= 320.0 and box.height >= 9.0)
  expect not tab.overflows_horizontally(css(".picture"))
}
