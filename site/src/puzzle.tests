import ./helpers { at, plain, red, room_with }
import ./letter { Letter }
import ./wishes { Wishes }

fn is_allowed(stamps: [Stamp], letter: Letter, part: Part, top: Str) -> Bool {
  mailbags =
    [plain, letter].map(last => Mailbag { post: [at(0, plain), at(1, last)], wishes: Wishes {} })
  leaves_no_stamp_out(stamps, mailbags, [:copier, part], room_with(top))
}

test "a level can't leave out a stamp that its post, its stock or its fixtures bring in" {
  (letter, part, top) = each(
    (red, Part.copier, "P> -> C>"),
    (plain, Part.stamper(:red), "P> -> C>"),
    (plain, Part.copier, "P> R> C>"),
  )
  expect is_allowed([:red], letter, part, top)
  expect not is_allowed([:reply, :blue], letter, part, top)
}

test "a flap adds no stamp, so its level needn't list one" {
  expect is_allowed([], plain, :flap(:red), "P> r> C>")
}

test "a level's post has to be in order, one letter a tick, and within the day" {
  expect is_timetable([]) and is_timetable([at(0, red), at(1, plain), at(16, red)])
  (first, second) = each((5, 2), (3, 3), (-1, 4), (4, 17))
  expect not is_timetable([at(first, red), at(second, plain)])
}
