// The order that the tests of writing and sending begin from.
import ./draft { Draft }
import ./helpers { at, plain }
import ./inquiry { Mailbag }
import ./order { Order, Wish }
import ./plan

pub fn draft() -> Draft {
  Draft {
    layout: plan.tiles_of("""
      .. .. .. .. .. .. .. .. ..
      .. .. .. .. .. .. .. .. ..
      P> .. .. C> .. TA .. .. ..
      .. .. .. .. .. .. .. .. ..
      .. .. .. .. .. .. .. .. ..
      """),
    mailbags: [
      Mailbag { post: [at(5, plain)], order: Order { a: Wish { letter: plain, by_tick: 2 } } },
    ],
  }
}
