test "a room with no stamps has two candidates" {
  expect candidates([]).map(describe) == ["nothing", "a plain question"]
}

test "each stamp doubles the letters that could emerge" {
  expect candidates([:reply, :blue]).map(describe)
    == ["nothing", "a plain question", "a blue question", "a plain reply", "a blue reply"]
}

test "no two candidates are described alike" {
  expect Set.of(candidates(Stamp.all).map(describe)).size == 9
}

test "stamps add up, and a second of the same kind changes nothing" {
  letter = Letter {}.stamped(:red).stamped(:reply).stamped(:blue).stamped(:red)
  expect describe(letter) == "a red and blue reply"
}
