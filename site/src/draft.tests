import ./early_bird
import ./helpers { at, plain, red }
import ./room { Piece }

test "placing the slot, the chute or a tray again moves it" {
  (from, tile) = each((18, Tile.slot(:north)), (21, Tile.chute(:west)), (23, Tile.tray(:a)))
  var draft = early_bird.draft()
  draft.put(1, tile)
  expect draft.layout[1] == tile and draft.layout[from] == :floor
  expect draft.layout.count(other => other != :floor) == 3
}

test "whatever is put down stays, and takes away nothing unlike it" (puts: [(Square, Tile)]) {
  var draft = early_bird.draft()
  for (square, tile) in puts {
    before = copy draft.layout
    draft.put(square, tile)
    for other, was in before {
      is_moved = match (was, tile) {
        (:slot(_), :slot(_)) | (:chute(_), :chute(_)) => true
        (:tray(one), :tray(two)) => one == two
        else => false
      }

      expect draft.layout[other]
        == if other == square { tile } else if is_moved { :floor } else { was }
    }
  }
}

test "a stamp exists while it's on any post, or its stamper is stocked or bolted" {
  var draft = early_bird.draft()
  match each(0..3) {
    0 => draft.mailbags[0].post.push(at(3, red))
    1 => draft.set_stock(:stamper(:red), 1)
    else => draft.put(0, :piece(Piece { part: :stamper(:red), facing: :east }))
  }

  draft.switch_stamp(:red, false)
  expect draft.stamps() == [:red]
}

test "a stamp that isn't needed exists only while it's switched on" {
  var draft = early_bird.draft()
  draft.set_stock(:flap(:red), 4)
  draft.switch_stamp(:blue, true)
  expect draft.stamps() == [:blue]
  draft.switch_stamp(:blue, false)
  expect draft.stamps().is_empty()
}

test "letters come by their ticks, however they were entered" {
  var draft = early_bird.draft()
  draft.mailbags[0].post.push(at(3, red))
  expect draft.sorted_mailbags()[0].post == [at(3, red), at(5, plain)]
}

test "letters that are due at one tick stay as they were entered, whatever their stamps" {
  post = each([at(5, red), at(5, plain)], [at(5, plain), at(5, red)])
  var draft = early_bird.draft()
  draft.mailbags[0].post = post
  expect draft.sorted_mailbags()[0].post == post
}
