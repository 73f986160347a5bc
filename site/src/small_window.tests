// The room in a small window, where a drag on it builds and a swipe beside it has to scroll.
import test_tabs { BrowserTab, css, open_tab }
import ./early_bird
import ./player { figures, square, standing_on }

with test_tabs

const room = css(".frame")
const strip = 64.0

fn editing_by_touch() -> BrowserTab {
  tab = player.open_touch_tab()
  early_bird.save_in(tab, :todays, early_bird.solved())
  player.open_own(tab, 1)
  tab.press_in("Edit the order", "enter")
  tab
}

// This scrolls the page until the room is in the middle of a window of this height.
fn center_room(tab: BrowserTab, height: F64) {
  box = tab.bounding_box(room)
  tab.scroll_by(css("main"), 0.0, box.y - (height - box.height) / 2.0)
}

test "on a phone held sideways, a swipe beside the room scrolls, and a drag on it builds" {
  (width, height) = each((667, 331), (568, 270))
  tab = editing_by_touch()
  tab.resize(width, height)
  center_room(tab, F64(height))
  box = tab.bounding_box(room)
  expect box.y >= 0.0 and box.y + box.height <= F64(height)
  expect box.x >= strip and box.x + box.width <= F64(width)

  desk = tab.bounding_box(css("main"))
  (x, y) = (box.x - strip / 2.0 - desk.x, F64(height) * 0.8 - desk.y)
  tab.finger_down(css("main"), x, y)
  tab.finger_move(css("main"), x, y - 120.0)
  tab.finger_up()
  expect tab.bounding_box(room).y < box.y - 50.0
  expect tab.count(css(".frame .crate")) == 0 and figures(tab) == ["3", "3", "3"]

  tab.finger_down(square("A5"), 15.0, 15.0)
  tab.finger_move(square("C5"), 15.0, 15.0)
  tab.finger_up()
  expect ["A5", "B5", "C5"].all(name => standing_on(tab, name) == "crate")
  expect tab.count(css(".frame .crate")) == 3 and figures(tab) == ["3", "3", "3"]
}

test "in any window the room fits, and leaves a strip clear however the page is scrolled" {
  set_time_limit(2m)
  tab = editing_by_touch()
  if each(false, true) { tab.press_in("Order 12", "enter") }
  for width in [320, 360, 420, 480, 568, 667, 740, 831, 832, 1000, 1151, 1152, 1920] {
    for height in [270, 300, 331, 375, 430, 500, 600] {
      tab.resize(width, height)
      box = tab.bounding_box(room)
      (left, right) = (box.x, F64(width) - box.x - box.width)
      expect left >= 0.0 and right >= 0.0 and box.height <= F64(height)

      // The larger of the strips above and below is thinnest when the room is in the middle.
      above = (F64(height) - box.height) / 2.0
      expect left >= strip or right >= strip or above >= strip
    }
  }
}

test "the room is as large as ever on a laptop and on an upright phone" {
  tab = open_tab("/")
  for (width, height, wanted) in [(1366, 768, 566.0), (390, 844, 374.0), (320, 480, 304.0)] {
    tab.resize(width, height)
    expect tab.bounding_box(room).width.round() == wanted
  }
}
