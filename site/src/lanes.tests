import ./helpers { layout_with }

fn drawn(top: Str, square: Square) -> List<Text> {
  lanes_on(layout_with(top), square).map(lane => "{lane.from.name} to {lane.to.name}")
}

test "a belt curves from each side that feeds it" {
  expect drawn("P> -v C<", 1) == ["east to south", "west to south"]
}

test "a belt that nothing feeds is straight" { expect drawn("Pv -v Cv", 1) == ["south to south"] }

test "a flap forks, and feeds whatever is straight past it" {
  expect drawn("P> rv -v Cv", 1) == ["east to east", "east to south"]
  expect drawn("P> rv -v Cv", 2) == ["east to south"]
  expect drawn("Pv rv -v Cv", 2) == ["south to south"]
}
