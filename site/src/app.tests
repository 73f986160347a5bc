import test_tabs { css, open_tab }

with test_tabs

test "the first order is on the desk when the page opens" {
  tab = open_tab("/")
  expect tab.texts(css(".slip h2")) == ["Yesterday’s Post"]
  expect tab.texts(css(".slip li"))
    == ["Post a plain question at tick 5", "Tray A a plain question by tick 4"]
}

test "an order lists each mailbag, and the trays that have to stay empty" {
  tab = open_tab("/")
  tab.click("Order 3")
  expect tab.texts(css(".slip li")) == [
    "Post a red question at tick 6",
    "Tray A a red reply by tick 5",
    "Tray B nothing all day",
    "Post a plain question at tick 6",
    "Tray A nothing all day",
    "Tray B a plain question by tick 5",
  ]
}
