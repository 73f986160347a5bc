// Tabs that act at the same moment. A browser gives each tab its own copy of what's stored, and
// tells it of the others' writes a little later. Here each tab has a browser to itself, and hears
// nothing until `settle`.
import random
import test_tabs { BrowserTab, css, open_blank_tab }
import ./early_bird { link_titled }
import ./player { figures, title_in, titles_listed }

with test_tabs

data Tabs { all: List<BrowserTab>, stored: Map<Text, Text> = Map() }

fn Tabs.new(count: Size) -> Tabs {
  var all = List<BrowserTab>()
  for number in 0..count { all.push(open_blank_tab(browser: "copy {number}")) }
  Tabs { all }
}

// Tells every tab of the others' writes. Where two wrote under one key, the later tab's stands.
fn Tabs.settle(edit self) {
  before = copy @stored
  for tab in @all {
    for key in tab.stored_keys(:local) + before.keys() {
      written = tab.stored(:local, key)
      if written == before.get(key) { continue }
      if written is some(text) { @stored[key] = text } else { @stored.swap_remove(key) }
    }
  }

  for tab in @all {
    for key in @stored.keys() + before.keys() { tab.store(:local, key, @stored.get(key)) }
  }
}

test "four links that are opened at once are all kept, and one that's deleted stays deleted" {
  titles = ["One", "Two", "Three", "Four"]
  var tabs = Tabs(5)
  for index, title in titles { tabs.all[index].visit(link_titled(title)) }
  tabs.settle()
  for index, title in titles {
    expect title_in(tabs.all[index]) == title and figures(tabs.all[index]) == ["0", "3", "–"]
  }

  later = tabs.all[4]
  later.visit("/")
  expect titles_listed(later).sorted() == ["Four", "One", "Three", "Two"]
  player.delete_titled(later, "Two")
  tabs.settle()
  for tab in tabs.all {
    tab.reload()
    expect titles_listed(tab).sorted() == ["Four", "One", "Three"]
  }

  tabs.all[1].visit(link_titled("Two"))
  expect titles_listed(tabs.all[1]).last() == "Two"
}

test "one link that's opened in three tabs at once gives one order, which they all show" {
  var tabs = Tabs(3)
  for tab in tabs.all { tab.visit(link_titled("One")) }
  tabs.settle()
  for tab in tabs.all {
    expect title_in(tab) == "One" and titles_listed(tab) == ["One"]
  }
}

type Work = build_in_a_level | score_a_level | build | reword | write | delete

fn carry_out(tab: BrowserTab, work: Work, round: Int) {
  is_in_level = work is :build_in_a_level | :score_a_level
  if is_in_level { tab.click(css("[role=tab]:first-child")) } else { player.open_own(tab, 1) }
  match work {
    :build_in_a_level | :build => tab.press_in(player.square("A1"), "enter")
    :score_a_level => {
      player.finish_first_machine(tab)
      player.start(tab)
      tab.click("Pause")
    }
    :reword => {
      tab.click("Edit the order")
      tab.type("Title", "Draft {round}")
      tab.click("Play the order")
    }
    :write => {
      tab.click("Write an order")
      tab.click("Play the order")
    }
    :delete => player.delete_own(tab, 2)
  }
}

test "receiving orders loses nothing that any tab does meanwhile, whichever saves last" {
  set_time_limit(2m)
  busy = each(0, 2)
  var rng = random.new(u32(each(1, 2))), tabs = Tabs(3), works = List<Work>()
  works.extend(Work.all)
  rng.shuffle(edit works)
  worker = tabs.all[busy]
  early_bird.save_in(worker, early_bird.each_form(), early_bird.solved())
  worker.visit(link_titled("One"))
  tabs.settle()
  for round, work in works {
    carry_out(worker, work, round)
    (shown, listed) = (worker.screen(), titles_listed(worker))

    // A link may be new, or to an order that's there, or the same as the other tab's.
    var opened = Map<Int, Text>()
    for index, tab in tabs.all {
      if index == busy { continue }
      opened[index] = ["Old", "New {round}", "Newer {round}"][rng.below(3)]
      tab.visit(link_titled(opened[index]))
    }

    tabs.settle()
    expect worker.screen() == shown
    for index, title in opened { expect title_in(tabs.all[index]) == title }
    added = Set.of(opened.values().filter(title => not listed.has(title)))
    now_listed = titles_listed(worker)
    expect now_listed.filter(title => not added.has(title)) == listed
    expect added.all(title => now_listed.has(title)) and now_listed.size == listed.size + added.size
    for tab in tabs.all { expect titles_listed(tab) == now_listed }
  }
}

test "an order that two tabs put in different places is still changed and deleted as one" {
  var tabs = Tabs(2)
  (first, second) = (tabs.all[0], tabs.all[1])
  first.visit(link_titled("One"))
  for title in ["Two", "One"] { second.visit(link_titled(title)) }
  tabs.settle()
  first.press_in(player.square("A1"), "enter")
  tabs.settle()
  expect figures(second) == ["1", "3", "–"] and titles_listed(second).sorted() == ["One", "Two"]
  player.delete_titled(first, "One")
  tabs.settle()
  expect titles_listed(second) == ["Two"]
}
