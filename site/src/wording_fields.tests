import test_tabs { css, open_tab }
import ./early_bird
import ./player { figures }

with test_tabs

test "a new order opens for editing, and none of the twelve can be edited" {
  tab = open_tab("/")
  tab.click("Write an order")
  expect tab.is_focused("Title") and tab.value("Title") == "Yesterday’s Post"
  expect tab.is_visible("Edit the order")
  tab.click("Order 1")
  expect not tab.is_visible("Edit the order") and not tab.is_visible("Title")
}

test "new words are saved, and leave the verdict, the par and the score alone" {
  tab = early_bird.open(form: early_bird.each_form())
  player.start(tab)
  tab.click("Edit the order")
  for (field, text) in [("Title", "Worms"), ("Story", "See, <i>p.s.</i>"), ("Hint", "1 2")] {
    tab.type(field, text)
  }

  expect player.verdict(tab)[0] == "Delivered"
  tab.reload()
  tab.click("Ask the old clerk")
  expect tab.texts(css(".slip h2, .story, details p")) == ["Worms", "See, <i>p.s.</i>", "1 2"]
  expect figures(tab) == ["3", "3", "3"]
}

test "text that doesn't fit stays in its field, and the last that did is kept" {
  (field, most, count) =
    each(("Title", 60, 61), ("Title", 60, 0), ("Story", 400, 401), ("Hint", 400, 401))
  tab = early_bird.editing(form: early_bird.each_form())
  tab.type(field, "📮".repeat(most))
  expect not tab.has_text(css(".slip"), "Not saved")
  tab.type(field, "📮".repeat(count))
  expect tab.has_text(css(".slip"), "Not saved: it has {count} characters")
  expect tab.value(field) == "📮".repeat(count)
  tab.reload()
  tab.click("Edit the order")
  expect tab.value(field) == "📮".repeat(most)
}
