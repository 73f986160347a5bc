// Whole sessions of dressing an order that has been solved.
import test_tabs { BrowserTab, css, open_tab }
import ./docket { Docket }
import ./early_bird { each_form, lay_five_belts, lay_three_belts, taken_apart }
import ./player { crates, expect_par, figures, own_orders, sent_from, square, standing_on, verdict }

with test_tabs

fn build(tab: BrowserTab, lay_belts: fn(BrowserTab)) {
  tab.click("Play the order")
  lay_belts(tab)
  tab.click("Edit the order")
}

test "more stock keeps the par, and is in the link" {
  tab = taken_apart(each_form())
  tab.type("Copiers", "2")
  tab.type("Red stampers", "1")
  expect_par(tab, 3)

  friend = open_tab(sent_from(tab), browser: "friend")
  expect figures(friend) == ["0", "3", "–"]
  expect friend.texts(css(".tool .name")) == ["Belt", "Red stamper", "Copier", "Eraser"]
  expect friend.texts(css(".spare")) == ["1", "2"]
}

test "crates keep the par, and links from before and after them open as two orders" {
  set_time_limit(2m)
  tab = taken_apart(each_form())
  earlier = sent_from(tab)
  player.drag_along(tab, "A5 I5")
  expect_par(tab, 3)
  tab.reload()
  expect_par(tab, 3)
  tab.click("Edit the order")
  tab.press_in(square("A5"), "delete")
  expect_par(tab, 3)

  friend = open_tab(sent_from(tab), browser: "friend")
  expect crates(friend) == 8
  friend.visit(earlier)
  expect crates(friend) == 0
  expect own_orders(friend)
    == ["Early Bird", "Sent to you · par 3", "Early Bird", "Sent to you · par 3"]
}

test "a later deadline keeps the par, but doesn't bring back one that a sooner one took" {
  tab = taken_apart(each_form())
  for (tick, par) in [("6", some(3)), ("4", none), ("6", none)] {
    tab.type("Tray A by tick", tick)
    expect_par(tab, par)
  }
}

test "a crate may cover the machine in the room, but not the one that made the par" {
  tab = taken_apart(each_form())
  build(tab, lay_five_belts)
  tab.press_in(square("C2"), "enter")
  expect standing_on(tab, "C2") == "crate" and figures(tab)[0] == "4"
  expect_par(tab, 3)
  tab.press_in(square("C3"), "enter")
  expect_par(tab, none)
  tab.press_in(square("C3"), "delete")
  expect standing_on(tab, "C3") == "bare floor"
  expect_par(tab, none)
}

test "the author is told why a crate cost the par, and only then" {
  notice = "The par is withdrawn, since the machine that made it no longer solves the order."
  tab = taken_apart(each_form())
  tab.press_in(square("I1"), "enter")
  expect not tab.is_visible(notice)
  is_gone_already = each(false, true)
  if is_gone_already { tab.click("Blue") }
  tab.press_in(square("C3"), "enter")
  expect tab.is_visible(notice) == not is_gone_already
}

test "less stock or a bolted belt still withdraws the par" {
  tab = taken_apart(each_form())
  if each(true, false) {
    for count in ["2", "1"] { tab.type("Copiers", count) }
  } else {
    tab.click("Bolted belt")
    tab.press_in(square("I1"), "enter")
  }

  expect_par(tab, none)
}

test "a second mailbag withdraws the par, and a start while editing wins it back" {
  tab = taken_apart(each_form())
  build(tab, lay_three_belts)
  tab.click("Add a mailbag")
  expect_par(tab, none)
  player.start(tab)
  expect verdict(tab)
    == ["Delivered", "One history fits for each mailbag, and every one fills the order."]
  expect_par(tab, 3)
}

test "a crate clears the verdict and stops the playback, and the par can still be beaten" {
  tab = open_tab("/")
  early_bird.save_in(tab, :todays, Docket.written(early_bird.parcel().wording, early_bird.draft()))
  player.open_own(tab, 1)
  build(tab, lay_five_belts)
  player.start(tab)
  expect tab.is_visible("Pause")
  tab.press_in(square("I1"), "enter")
  expect verdict(tab)[0] == "What will come out?" and not tab.is_visible("Pause")
  expect figures(tab) == ["5", "5", "5"]

  for control in ["Play the order", "Reset the room"] { tab.click(control) }
  build(tab, lay_three_belts)
  player.start(tab)
  expect_par(tab, 3)
}
