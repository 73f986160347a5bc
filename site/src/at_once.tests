// Tabs that act at the same moment. A browser gives each tab its own copy of what's stored, and
// tells it of the others' writes a little later. Here each tab has a browser to itself, and hears
// nothing until `settle`.
import test_tabs { BrowserTab, css, open_blank_tab }
import ./docket { Parcel }
import ./early_bird
import ./link
import ./player { dismiss, figures, own_orders }
import ./wording { Wording }

with test_tabs

data Tabs { all: List<BrowserTab>, stored: Map<Text, Text> = Map() }

fn Tabs.new(count: Size) -> Tabs {
  var all = List<BrowserTab>()
  for number in 0..count { all.push(open_blank_tab(browser: "copy {number}")) }
  Tabs { all }
}

// Tells every tab of the others' writes. Where two wrote under one key, the later tab's stands.
fn Tabs.settle(edit self) {
  before = copy @stored
  for tab in @all {
    for key in tab.stored_keys(:local) + before.keys() {
      written = tab.stored(:local, key)
      if written == before.get(key) { continue }
      if written is some(text) { @stored[key] = text } else { @stored.swap_remove(key) }
    }
  }

  for tab in @all {
    for key in @stored.keys() + before.keys() { tab.store(:local, key, @stored.get(key)) }
  }
}

fn link_to(title: Str) -> Text {
  "/#{link.write(Parcel { ..early_bird.parcel(), wording: Wording { title } })}"
}

fn title_in(tab: BrowserTab) -> Text { tab.texts(css(".slip h2"))[0] }

fn titles_listed(tab: BrowserTab) -> List<Text> {
  own_orders(tab).chunks(2).map(row => copy row[0])
}

test "four links that are opened at once are all kept, and one that's deleted stays deleted" {
  titles = ["One", "Two", "Three", "Four"]
  var tabs = Tabs(5)
  for index, title in titles { tabs.all[index].visit(link_to(title)) }
  tabs.settle()
  for index, title in titles {
    expect title_in(tabs.all[index]) == title and figures(tabs.all[index]) == ["0", "3", "–"]
  }

  later = tabs.all[4]
  later.visit("/")
  expect titles_listed(later).sorted() == ["Four", "One", "Three", "Two"]
  for control in ["Your orders", "Delete Two"] { later.click(control) }
  dismiss(later, "Delete")
  tabs.settle()
  for tab in tabs.all {
    tab.reload()
    expect titles_listed(tab).sorted() == ["Four", "One", "Three"]
  }

  tabs.all[1].visit(link_to("Two"))
  expect titles_listed(tabs.all[1]).last() == "Two"
}

test "one link that's opened in three tabs at once gives one order, which they all show" {
  var tabs = Tabs(3)
  for tab in tabs.all { tab.visit(link_to("One")) }
  tabs.settle()
  for tab in tabs.all {
    expect title_in(tab) == "One" and titles_listed(tab) == ["One"]
  }
}
