// What a player does on the page. Squares go by names such as "C2".
import test_tabs { BrowserTab, becomes_true, css, open_blank_tab, wait }

pub fn open_touch_tab() -> BrowserTab {
  tab = open_blank_tab()
  tab.add_touch_screen()
  tab.visit("/")
  tab
}

pub fn square(name: Str) -> Text { css(".squares [aria-label^={name}]") }

pub fn standing_on(tab: BrowserTab, name: Str) -> Text {
  tab.name_of(square(name)).strip_prefix("{name}, ") else panic("a square's label has another form")
}

// Presses on the first square and moves through the rest, but doesn't let go.
pub fn hold_along(tab: BrowserTab, route: Str) {
  for index, name in route.words().list() {
    tab.point_at(square(name), 15.0, 15.0)
    if index == 0 { tab.pointer_down() }
  }
}

pub fn drag_along(tab: BrowserTab, route: Str) {
  hold_along(tab, route)
  tab.pointer_up()
}

// Lays pieces with the keyboard, which needs no layout and so is quicker to test.
pub fn lay(tab: BrowserTab, start: Str, arrows: Str) {
  tab.focus(square(start))
  for arrow in arrows.words() { tab.press("shift+{arrow}") }
}

// Lays the three belts that Order 1 lacks, which solves it at par.
pub fn finish_first_machine(tab: BrowserTab) { lay(tab, "F3", "right right down") }

// Starts the machine, and waits until the verdict is in and the first history is at tick 0.
pub fn start(tab: BrowserTab) {
  tab.click("Start the machine")
  expect becomes_true(5s, () => tab.count(css(".stamped")) == 1)
}

pub fn verdict(tab: BrowserTab) -> List<Text> { tab.texts(css(".verdict > h2, .verdict > p")) }

pub fn title_in(tab: BrowserTab) -> Text {
  [title] = tab.texts(css(".slip h2")) else panic("the slip doesn't show just one title")
  title
}

// The pieces that are laid, the par and the best score.
pub fn figures(tab: BrowserTab) -> List<Text> { tab.texts(css(".slip dd")) }

// Clicks what closes a dialog, and pauses, so that the next click isn't half of a double click.
pub fn dismiss(tab: BrowserTab, control: Str) {
  tab.click(control)
  wait(500ms)
}

// The title of each of the player's own orders, and how it stands.
pub fn own_orders(tab: BrowserTab) -> List<Text> {
  tab.click("Your orders")
  rows = tab.texts(css(".entry b, .entry small"))
  dismiss(tab, "Close")
  rows
}

pub fn open_own(tab: BrowserTab, number: Int) {
  tab.click("Your orders")
  dismiss(tab, css(".your-orders li:nth-child({number}) .entry"))
}

pub fn delete_titled(tab: BrowserTab, title: Str) { delete_by(tab, "Delete {title}") }

pub fn delete_own(tab: BrowserTab, number: Int) {
  delete_by(tab, css(".your-orders li:nth-child({number}) .icon"))
}

fn delete_by(tab: BrowserTab, bin: Str) {
  for control in ["Your orders", bin] { tab.click(control) }
  for control in ["Delete", "Close"] { dismiss(tab, control) }
}

pub fn titles_listed(tab: BrowserTab) -> List<Text> {
  own_orders(tab).chunks(2).map(row => copy row[0])
}

// All that the page has saved, by key.
pub fn saves(tab: BrowserTab) -> Map<Text, Text> {
  Map.of(
    tab.stored_keys(:local),
    key => (key, tab.stored(:local, key) else panic("a key is empty")),
  )
}

// The key of the last order that was written or received, as long as there are fewer than ten.
pub fn newest_orders_key(tab: BrowserTab) -> Text? {
  tab.stored_keys(:local).filter(key => key.starts_with("orders/")).max()
}

// Copies the open order's link, and gives it without the site's name.
pub fn sent_from(tab: BrowserTab) -> Text {
  tab.click("Copy link")
  shown = tab.value("Link")
  expect tab.copied() == shown and shown.starts_with("http")
  "/#{shown.cut_text("/#").1 else panic("the link has no fragment")}"
}

// Checks the par, the best score, the solved mark and the link, which come and go together.
pub fn expect_par(tab: BrowserTab, par: Int?) {
  shown = if par is some(count) { "{count}" } else { "–" }
  expect figures(tab)[1..] == [shown, shown]
  expect tab.count(css(".slip .postmark")) == Int(par is not none)
  expect tab.is_disabled("Copy link") == (par is none)
}

pub fn crates(tab: BrowserTab) -> Int { tab.count(css(".frame .crate")) }
