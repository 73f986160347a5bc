import test_tabs { css, open_tab }
import ./draft { Draft }
import ./early_bird
import ./grid { Direction, square_count }
import ./helpers { at, plain }
import ./inquiry { Mailbag }
import ./levels
import ./player { figures, own_orders, sent_from, square, standing_on }
import ./room { Piece }
import ./wishes { Wish, Wishes }
import ./wording { Wording }

with test_tabs

test "a link outlasts the machine, opens unsolved, and leads back to the player's work" {
  title = "Früh & spät #1 <b>100%</b> ✉"
  author = early_bird.open(form: early_bird.each_form())
  author.click("Reset the room")
  author.reload()
  author.click("Edit the order")
  author.type("Title", title)
  expect figures(author) == ["0", "3", "3"]
  address = sent_from(author)

  friend = open_tab(address, browser: "friend")
  expect player.title_in(friend) == title and figures(friend) == ["0", "3", "–"]
  friend.press_in(square("A1"), "enter")
  friend.click("Order 2")
  friend.visit(address)
  expect own_orders(friend) == [title, "Sent to you · par 3"]
  expect standing_on(friend, "A1") == "belt facing east"
}

test "a change takes the link away, and an earlier link leaves the changed order alone" {
  tab = early_bird.open(form: early_bird.each_form())
  address = sent_from(tab)
  tab.click("Edit the order")
  tab.type("Tray A by tick", "1")
  expect tab.is_disabled("Copy link") and not tab.is_visible("Link")
  tab.visit(address)
  expect tab.texts(css(".wanted i")) == ["by tick 2"] and figures(tab) == ["0", "3", "–"]
  expect not tab.is_visible("Title")
  player.open_own(tab, 1)
  expect tab.texts(css(".wanted i")) == ["by tick 1"] and figures(tab) == ["3", "–", "–"]
}

test "a received order is passed on as it came, and can be copied but not edited" {
  address = "/#{link.write(Parcel { ..early_bird.parcel(), solution: early_bird.five_belts() })}"
  tab = open_tab(address)
  expect sent_from(tab) == address and not tab.is_visible("Edit the order")
  early_bird.lay_three_belts(tab)
  player.start(tab)
  expect figures(tab) == ["3", "5", "3"] and sent_from(tab) == address
  tab.click("Reset the room")
  expect figures(tab) == ["0", "5", "3"]
  tab.click("Write an order")
  expect figures(tab) == ["0", "–", "–"]
  expect tab.is_disabled("Copy link") and tab.is_visible("Edit the order")
}

test "a reload doesn't bring back a received order that was deleted" {
  tab = open_tab("/#{link.write(early_bird.parcel())}")
  player.delete_titled(tab, "Early Bird")
  tab.reload()
  expect own_orders(tab).is_empty()
}

test "a link that's cut off or forged is refused in words, and changes nothing" {
  whole = link.write(early_bird.parcel())
  var low_par = early_bird.parcel(), early = early_bird.parcel()
  low_par.solution.swap_remove(19)
  early.draft.mailbags[0].wishes.a = Wish { letter: plain, by_tick: 1 }
  (text, words) = match each(0..4) {
    0 => ("{whole[..whole.size / 2]}", "damaged")
    1 => ("{whole}%ff%", "damaged")
    2 => (link.write(low_par), "can be solved at its par")
    else => (link.write(early), "can be solved at its par")
  }

  tab = early_bird.open(form: early_bird.each_form())
  before = player.saves(tab)
  tab.visit("/#{text}")
  expect tab.has_text(css("dialog"), words)
  tab.click("OK")
  expect player.saves(tab) == before
  expect figures(tab) == ["3", "3", "3"]
}

// It's at every limit, and its floor is all copiers, which fill the room with letters.
fn largest() -> Parcel {
  var draft = Draft.from_puzzle(levels.all[11].puzzle)
  for square in 0..square_count {
    draft.put(square, :piece(Piece { part: :copier, facing: Direction.all[square % 4] }))
  }

  draft.put(18, :slot(:east))
  draft.put(44, :chute(:west))
  draft.put(43, :piece(Piece { part: :belt, facing: :west }))
  draft.put(35, :crate)
  post = [3, 2, 1, 0].map(tick => at(tick, plain))
  draft.mailbags = List.filled(2, Mailbag { post, wishes: Wishes {} })
  wording = Wording { title: "📮".repeat(60), story: "📮".repeat(400), hint: "📮".repeat(400) }
  Parcel { wording, draft, solution: Map() }
}

test "the largest order can be received, solved and passed on" {
  address = "/#{link.write(largest())}"
  tab = open_tab(address)
  player.start(tab)
  expect tab.count(css(".finding")) == 18 and figures(tab) == ["0", "0", "0"]
  expect sent_from(tab) == address and address.size < 7000
}

test "the largest order keeps its par through a finishing touch" {
  tab = open_tab("/#{link.write(largest())}")
  tab.click("Write an order")
  player.start(tab)
  tab.type("Trip flaps", "4")
  var touched = largest()
  touched.draft.set_stock(:trip_flap, 4)
  expect figures(tab) == ["0", "0", "0"] and sent_from(tab) == "/#{link.write(touched)}"
}

test "an order arrives once, though its stock was set again or a needed stamp was switched on" {
  author = early_bird.editing()
  for part in ["Copiers", "Trip flaps", "Red stampers"] { author.type(part, "1") }
  first = sent_from(author)
  if each(true, false) {
    for count in ["2", "1"] { author.type("Copiers", count) }
  } else {
    author.type("Red stampers", "0")
    author.click("Red")
    author.type("Red stampers", "1")
  }

  player.start(author)
  friend = open_tab(first, browser: "friend")
  early_bird.lay_three_belts(friend)
  player.start(friend)
  friend.visit(sent_from(author))
  expect figures(friend) == ["3", "3", "3"] and sent_from(friend) == first
  expect own_orders(friend) == ["Early Bird", "Sent to you · par 3 · your best 3"]
}

test "letters that were entered in another order make the same order, and a new deadline doesn't" {
  author = early_bird.open()
  for control in ["Edit the order", "Add a letter"] { author.click(control) }
  friend = open_tab("/", browser: "friend")
  for (first, second) in [("5", "16"), ("16", "5")] {
    author.type("Letter 1 at tick", first)
    author.type("Letter 2 at tick", second)
    player.start(author)
    friend.visit(sent_from(author))
  }

  expect own_orders(friend) == ["Early Bird", "Sent to you · par 3"]
  author.type("Tray A by tick", "6")
  friend.visit(sent_from(author))
  expect own_orders(friend)
    == ["Early Bird", "Sent to you · par 3", "Early Bird", "Sent to you · par 3"]
}

test "the open order's own link leaves its verdict and its Undo, and its score can improve" {
  address = early_bird.link_titled("Early Bird")
  tab = open_tab(address)
  early_bird.lay_three_belts(tab)
  tab.press_in(square("A1"), "enter")
  player.start(tab)
  expect tab.texts(css(".serial .sr-only")) == ["solved"]
  expect own_orders(tab) == ["Early Bird", "Sent to you · par 3 · your best 4"]

  tab.visit(address)
  expect player.verdict(tab)[0] == "Delivered"
  tab.click("Undo")
  player.start(tab)
  expect tab.texts(css(".serial .sr-only")) == ["solved at par"]
  expect own_orders(tab) == ["Early Bird", "Sent to you · par 3 · your best 3"]
}
