import ./helpers { plain, red }

const on_time = Delivery { tick: 4, tray: :a, letter: red }

fn said_of(deliveries: [Delivery]) -> Text? {
  wishes = Wishes { a: Wish { letter: red, by_tick: 4 } }
  wishes.complaint(deliveries).map(complaint => complaint.sentence())
}

test "the right letter on the last allowed tick fills the order" {
  expect said_of([on_time]) is none
}

test "each way of failing has its own complaint" {
  expect said_of([]) == "Tray A never gets a red question."
  expect said_of([Delivery { ..on_time, letter: plain }])
    == "Tray A gets a plain question instead of a red question."
  expect said_of([Delivery { ..on_time, tick: 5 }])
    == "Tray A gets a red question at tick 5, but needs it by tick 4."
  expect said_of([on_time, Delivery { ..on_time, tick: 9 }])
    == "Tray A gets a red question at tick 9, which is one too many."
  expect said_of([on_time, Delivery { ..on_time, tray: :b }])
    == "Tray B gets a red question at tick 4, but should stay empty."
}
