import test_tabs { css, open_tab }
import ./early_bird { link_titled }
import ./player { figures, square, standing_on, titles_listed }

with test_tabs

test "what couldn't be saved is reported, and is saved at the next change that has room" {
  notice = "Your changes couldn’t be saved on this device."
  tab = early_bird.open(form: early_bird.each_form())
  expect not tab.is_visible(notice)
  tab.set_storage_full(true)
  tab.visit(link_titled("Bee"))
  expect tab.is_visible(notice)
  for name in ["A1", "B1"] { tab.press_in(square(name), "enter") }
  expect tab.count(css(".toast")) == 1
  tab.set_storage_full(false)
  player.open_own(tab, 1)
  tab.click("Reset the room")
  expect not tab.is_visible(notice)
  tab.reload()
  player.open_own(tab, 2)
  expect player.title_in(tab) == "Bee" and figures(tab) == ["2", "3", "–"]
}

test "a link whose order has lost its par gives a whole one, and leaves the other's machine" {
  tab = open_tab(link_titled("Bee"))
  tab.press_in(square("A1"), "enter")
  key = try player.newest_orders_key(tab)
  tab.store(:local, key, player.saves(tab)[key].replace("[22,", "[45,"))
  tab.visit(link_titled("Bee"))
  expect figures(tab) == ["0", "3", "–"] and titles_listed(tab) == ["Bee", "Bee"]
  player.open_own(tab, 1)
  expect standing_on(tab, "A1") == "belt facing east"
}

// A tab that's still running an earlier build has to agree on the key, the id and the text.
test "a received order is saved as it always has been, byte for byte" {
  id = "79be4bc4014a373cabc3fa33ef33b32f5801d81a2214056abc36148dd056515b"
  tab = open_tab(link_titled("Early Bird"))
  line = early_bird.first_saved_line()
    .replace("early-bird", id)
    .replace(`"is_received":false`, `"is_received":true`)
  expect player.saves(tab) == Map.of_pairs([("orders/1/{id}", line), ("open", "\"{id}\"")])
}
