const sample = """
  P> -v R< B^ Y> .. .. .. ..
  rv b< y^ t> cv .. .. .. ..
  ## TA TB C^ .. .. .. .. ..
  .. .. .. .. .. .. .. .. ..
  .. .. .. .. .. .. .. .. ..
  """

test "every kind of tile is read" {
  found = room_of(sample)
  expect found.slot == 0 and found.chute == 21
  expect found.tiles.filter(tile => tile != :floor).map(tile => tile.describe()) == [
    "post slot facing east", "belt facing south", "red stamper facing west",
    "blue stamper facing north", "reply stamper facing east", "red flap facing south",
    "blue flap facing west", "reply flap facing north", "trip flap facing east",
    "copier facing south", "crate", "tray A", "tray B", "chute facing north",
  ]
}

test "a room can't have two chutes, or none" {
  expect Room.from_tiles(tiles_of(sample.replace("##", "C>"))) is none
  expect Room.from_tiles(tiles_of(sample.replace("C^", ".."))) is none
}

// A letter that emerged there couldn't get out, and used to vanish at tick 2.
test "a chute can't face a crate, a wall or the slot" {
  top = each("P> .. C> ##", "P> .. C^ ..", "P> C< .. ..")
  expect Room.from_tiles(tiles_of(top + " ..".repeat(41))) is none
}

test "a chute can face bare floor, a tray or a piece" {
  top = each("P> .. C> ..", "P> .. C> TA", "P> .. C> -<")
  expect Room.from_tiles(tiles_of(top + " ..".repeat(41))) is not none
}
