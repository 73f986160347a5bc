import json
import test_tabs { css, open_tab }
import ./letter { could_emerge }
import ./logbook { Logbook }
import ./player
import ./report { Report }

// A solution to each level, with as few pieces as is known to be possible.
const solutions: List<Text> = [
  // Yesterday’s Post
  """
    .. .. .. .. .. .. .. ## ##
    P> -> -> -> -v .. .. .. ##
    .. .. .. .. C> -> -> -v ..
    .. .. .. .. .. .. .. TA ..
    ## ## .. .. .. .. .. .. ..
    """,
  // By Return of Post
  """
    .. .. .. ## .. .. .. .. ##
    .. P> -v ## .. .. .. .. ..
    .. .. -v ## -> C> TA .. ..
    .. .. -> Y> -^ .. .. .. ..
    ## .. .. .. .. .. .. ## ##
    """,
  // Sorted in Advance
  """
    ## ## .. .. .. Y> TA .. ..
    .. .. .. .. -> -^ .. .. ..
    P> -> -> C> r^ -v ## .. ##
    .. .. .. .. .. -> -v .. ..
    ## .. .. .. .. .. TB .. ..
    """,
  // Jumping the Queue
  """
    ## .. .. .. .. .. .. .. ##
    .. .. -> -> -> C> -> TA ..
    .. P> t^ -v ## .. .. .. ..
    .. .. .. -> -> -> -> TB ..
    ## ## .. .. .. .. .. .. ..
    """,
  // The Grandfather Letter
  """
    ## ## .. .. .. .. .. .. ##
    ## .. .. ## Cv -< .. .. ..
    .. .. .. P> tv -^ .. .. ..
    .. .. .. ## t^ .. .. .. ..
    ## .. .. .. TA .. .. ## ##
    """,
  // The Forecast
  """
    ## .. .. .. .. .. .. .. ##
    .. .. .. -> Cv .. .. .. ..
    .. P> -> r^ tv -> TB .. ..
    .. .. .. .. r< .. .. .. ..
    ## ## .. .. TA .. .. .. ##
    """,
  // Carbon Copy
  """
    .. .. .. .. .. .. .. ## ##
    ## .. TB .. .. .. .. .. ..
    .. Yv c^ -< C< -< -< B< P<
    .. TA .. .. .. .. .. .. ..
    .. .. .. .. .. ## .. .. ##
    """,
  // Uninvited Guests
  """
    ## .. .. .. .. .. .. .. ##
    .. .. .. -v -< .. .. .. ..
    P> -> -> C> c^ -> R> B> TA
    .. .. .. .. .. .. .. .. ..
    ## ## .. .. .. .. .. .. ##
    """,
  // The Reply Nobody Wrote
  """
    ## .. .. .. .. .. .. .. ##
    .. .. .. .. Cv -< .. .. ..
    .. P> -> y> c< -^ .. .. ..
    .. .. .. .. -> -> tv -v ..
    ## .. .. .. .. .. .. TA ##
    """,
  // Out of the Blue
  """
    ## .. .. .. .. .. .. .. ##
    .. Rv bv r^ -< .. .. .. ..
    P> -> -> C> c^ -> -> -> TA
    .. .. .. .. .. .. .. .. ..
    ## ## .. .. .. .. .. .. ..
    """,
  // Only If Asked
  """
    ## .. .. yv -< .. .. .. ##
    .. .. .. -> t^ Cv .. .. ..
    .. .. P> -^ -^ c< .. .. ..
    .. .. .. .. .. -> TA .. ..
    ## ## .. .. .. .. .. .. ##
    """,
  // After Hours
  """
    .. .. .. .. .. .. .. .. TA
    .. .. .. .. .. .. .. .. -^
    P> -v .. .. C> .. .. .. -^
    .. -> -> -> -> -> -> tv -^
    .. .. .. .. .. .. .. -> TB
    """,
]

test "every level can be solved at par" {
  expect solutions.size == all.size
  for index, level in all {
    machine = level.machine_from(solutions[index])
    expect (level.id, level.puzzle.verdict_on(machine)) == (level.id, :solved)
    expect machine.pieces.size == level.par
  }
}

test "the whole game can be played through on the page" with test_tabs {
  var book = Logbook {}
  for index, level in all {
    book.machines[level.id] = level.machine_from(solutions[index]).pieces
  }

  tab = open_tab("/")
  tab.store(:local, "logbook", json.encode(book))

  var histories = List<Int>()
  for index in 0..all.size {
    if index > 0 { tab.click("Next order") }
    player.start(tab)
    expect tab.is_visible("Order {index + 1} solved at par")
    histories.push(tab.count(css(".finding.solved")))
  }

  expect histories == [1, 1, 2, 2, 1, 2, 1, 4, 1, 1, 2, 1]
  expect not tab.is_visible("Next order")
}

test "no level is solved before the player has touched it" {
  expect all.all(level => level.puzzle.verdict_on(level.first_machine()) != :solved)
  expect grandfather_letter.puzzle.verdict_on(grandfather_letter.first_machine()) == :paradox
}

test "the hint for the reply that nobody wrote leads to a solution" {
  machine = nobody_wrote.machine_from("""
    ## .. .. .. .. .. .. .. ##
    .. .. .. .. Cv -< .. .. ..
    .. P> -> -> tv -^ .. .. ..
    .. .. .. .. y> c^ -> -v ..
    ## .. .. .. .. .. .. TA ##
    """)
  expect nobody_wrote.puzzle.verdict_on(machine) == :solved
}

fn histories_after_hours(layout: Str) -> Int {
  Report(after_hours.puzzle, after_hours.machine_from(layout)).findings
    .count(finding => finding.fits())
}

test "each machine that the last hint suggests can be built" {
  sorter = after_hours.machine_from("""
    .. .. .. .. .. .. .. -> TA
    .. .. .. .. .. .. .. -^ ..
    P> -v .. .. C> .. .. -^ ..
    .. -> -> -> -> -> -> r^ -v
    .. .. .. .. .. .. .. .. TB
    """)
  all_fit = """
    .. .. .. .. .. .. .. .. TA
    .. .. .. .. .. .. .. .. ..
    P> .. .. .. C> -< .. .. ..
    .. .. .. .. .. .. .. .. ..
    .. .. .. .. .. .. .. .. TB
    """
  none_fits = """
    .. .. .. .. .. .. .. .. TA
    .. .. -> -> -> -v .. .. ..
    P> bv -^ .. C> t> .. .. ..
    .. .. .. .. -^ -< .. .. ..
    .. .. .. .. .. .. .. .. TB
    """
  expect after_hours.puzzle.verdict_on(sorter) == :solved
  expect histories_after_hours(all_fit) == 9 and histories_after_hours(none_fits) == 0
}

// Otherwise a letter that the machine really can send back would never be tried.
test "a level lists every stamp that its post has or its stampers can add" {
  for level in all {
    for mailbag in level.puzzle.mailbags {
      expect mailbag.post.all(post => could_emerge(post.letter, level.puzzle.stamps))
    }

    var parts = copy level.puzzle.stock
    for tile in level.puzzle.fixtures.tiles {
      if tile is :piece(piece) { parts.push(piece.part) }
    }

    for part in parts {
      if part is :stamper(stamp) { expect level.puzzle.stamps.has(stamp) }
    }
  }
}

test "no two levels share an id" { expect Set.of(all.map(level => level.id)).size == all.size }
