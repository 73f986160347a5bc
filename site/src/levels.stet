// The levels, in the order that they're played. plan.stet explains the floor plans.
import ./frame { Post }
import ./history { closing_tick }
import ./inquiry { Mailbag }
import ./letter { Letter }
import ./level { Level }
import ./plan { room_of }
import ./puzzle { Puzzle }
import ./room { every_part }
import ./wishes { Wish, Wishes }

pub const all: List<Level> = [
  yesterdays_post,
  return_of_post,
  sorted_in_advance,
  jumping_the_queue,
  grandfather_letter,
  the_forecast,
  carbon_copy,
  uninvited_guests,
  nobody_wrote,
  out_of_the_blue,
  only_if_asked,
  after_hours,
]

// This is none for the id of one of the player's own orders.
pub fn index_of(id: Str) -> Size? { all.find_where(level => level.id == id) }

const plain = Letter {}
const red = plain.stamped(:red)
const blue = plain.stamped(:blue)
const red_and_blue = red.stamped(:blue)
const reply = plain.stamped(:reply)
const red_reply = red.stamped(:reply)
const blue_reply = blue.stamped(:reply)

fn at(tick: Int, letter: Letter) -> Post { Post { tick, letter } }
fn wish(letter: Letter, by_tick: Int) -> Wish { Wish { letter, by_tick } }

fn bag(post: [Post], a: Wish? = none, b: Wish? = none) -> Mailbag {
  Mailbag { post, wishes: Wishes { a, b } }
}

const yesterdays_post = Level {
  id: "yesterdays-post",
  title: "Yesterday’s Post",
  story: "Mrs. Abernathy’s question comes through the slot at tick 5. She would like it "
    + "delivered by tick 4, and does not care to hear why that is difficult.",
  hint: "That violet whirlpool is the chute. Her question will go in at tick 10, so it comes "
    + "out at tick 0. Drag from the chute to tray A, and start the machine.",
  par: 7,
  puzzle: Puzzle {
    mailbags: [bag([at(5, plain)], a: wish(plain, 4))],
    fixtures: room_of("""
      .. .. .. .. .. .. .. ## ##
      P> .. .. .. .. .. .. .. ##
      .. .. .. .. C> .. .. .. ..
      .. .. .. .. .. .. .. TA ..
      ## ## .. .. .. .. .. .. ..
      """),
  },
  head_start: """
    .. .. .. .. .. .. .. ## ##
    P> -> -> -> -v .. .. .. ##
    .. .. .. .. C> .. .. .. ..
    .. .. .. .. .. .. .. TA ..
    ## ## .. .. .. .. .. .. ..
    """,
}

const return_of_post = Level {
  id: "return-of-post",
  title: "By Return of Post",
  story: "The Colonel hates to be kept waiting. Have the reply in his tray before his question "
    + "has arrived.",
  hint: "There’s no room to stamp anything between the chute and the tray. So deliver the "
    + "reply first, and stamp it afterward, on its way into the chute.",
  par: 6,
  puzzle: Puzzle {
    stamps: [:reply],
    stock: [:stamper(:reply)],
    mailbags: [bag([at(3, plain)], a: wish(reply, 1))],
    fixtures: room_of("""
      .. .. .. ## .. .. .. .. ##
      .. P> .. ## .. .. .. .. ..
      .. .. .. ## .. C> TA .. ..
      .. .. .. .. .. .. .. .. ..
      ## .. .. .. .. .. .. ## ##
      """),
  },
}

const sorted_in_advance = Level {
  id: "sorted-in-advance",
  title: "Sorted in Advance",
  story: "Nobody knows yet which mailbag will come. A red question is urgent and needs a "
    + "reply, and a plain one is only filed. One machine has to cope with both.",
  hint: "Put the red flap just after the chute. Red letters follow its arrow to the reply "
    + "stamper, and plain ones go straight on.",
  par: 9,
  puzzle: Puzzle {
    stamps: [:reply, :red],
    stock: [:stamper(:reply), :flap(:red)],
    mailbags: [bag([at(6, red)], a: wish(red_reply, 5)), bag([at(6, plain)], b: wish(plain, 5))],
    fixtures: room_of("""
      ## ## .. .. .. .. TA .. ..
      .. .. .. .. .. .. .. .. ..
      P> .. .. C> .. .. ## .. ##
      .. .. .. .. .. .. .. .. ..
      ## .. .. .. .. .. TB .. ..
      """),
  },
}

const jumping_the_queue = Level {
  id: "jumping-the-queue",
  title: "Jumping the Queue",
  story: "The Pym twins have both written, and the later one has paid to be first. Get the "
    + "second letter to tray A before either arrives, and send the other to tray B.",
  hint: "Stamps won’t tell you which is which, but a trip flap can count. It lets the first "
    + "letter go straight on, and turns the second toward the chute.",
  par: 10,
  puzzle: Puzzle {
    stamps: [:red, :blue],
    stock: [:trip_flap],
    mailbags: [
      bag([at(3, red), at(5, blue)], a: wish(blue, 2), b: wish(red, closing_tick)),
      bag([at(3, blue), at(5, red)], a: wish(red, 2), b: wish(blue, closing_tick)),
    ],
    fixtures: room_of("""
      ## .. .. .. .. .. .. .. ##
      .. .. .. .. .. C> .. TA ..
      .. P> .. .. ## .. .. .. ..
      .. .. .. .. .. .. .. TB ..
      ## ## .. .. .. .. .. .. ..
      """),
  },
}

const grandfather_letter = Level {
  id: "grandfather-letter",
  title: "The Grandfather Letter",
  story: "The last clerk built this, started it, and has not been seen since. The letter comes "
    + "back and turns its younger self away from the chute. Start it to see the damage, and "
    + "then mend it.",
  hint: "The bolted flap sends both selves south. A second trip flap below it can tell them "
    + "apart, and turn the younger one back toward the chute.",
  par: 3,
  puzzle: Puzzle {
    stock: [:trip_flap],
    mailbags: [bag([at(4, plain)], a: wish(plain, 3))],
    fixtures: room_of("""
      ## ## .. .. .. .. .. .. ##
      ## .. .. ## Cv .. .. .. ..
      .. .. .. P> tv .. .. .. ..
      .. .. .. ## .. .. .. .. ..
      ## .. .. .. TA .. .. ## ##
      """),
  },
  head_start: """
    ## ## .. .. .. .. .. .. ##
    ## .. .. ## Cv -< .. .. ..
    .. .. .. P> tv -^ .. .. ..
    .. .. .. ## -v .. .. .. ..
    ## .. .. .. TA .. .. ## ##
    """,
}

const the_forecast = Level {
  id: "the-forecast",
  title: "The Forecast",
  story: "Mr. Finch would like warning of his red bill. Put his plain letter in tray A if the "
    + "bill is going to come, and in tray B if it isn’t. He does not wish to see the bill.",
  hint: "Send the bill back in time, over a trip flap that the plain letter will cross later. "
    + "Then let the bill fall on the floor.",
  par: 6,
  puzzle: Puzzle {
    stamps: [:red],
    stock: [:flap(:red), :flap(:red), :trip_flap],
    mailbags: [
      bag([at(0, plain), at(6, red)], a: wish(plain, 5)),
      bag([at(0, plain)], b: wish(plain, 5)),
    ],
    fixtures: room_of("""
      ## .. .. .. .. .. .. .. ##
      .. .. .. .. Cv .. .. .. ..
      .. P> .. .. .. .. TB .. ..
      .. .. .. .. .. .. .. .. ..
      ## ## .. .. TA .. .. .. ##
      """),
  },
}

const carbon_copy = Level {
  id: "carbon-copy",
  title: "Carbon Copy",
  story: "The Ministry wants a reply in tray A and the question on file in tray B, both in "
    + "official blue, before anyone has asked. It has issued you one blue stamper.",
  hint: "Stamp it blue before you copy it, even if “before” means on the way into the chute. "
    + "Only one of the two should then pass the reply stamper.",
  par: 6,
  puzzle: Puzzle {
    stamps: [:reply, :blue],
    stock: [:stamper(:reply), :stamper(:blue), :copier],
    mailbags: [bag([at(6, plain)], a: wish(blue_reply, 5), b: wish(blue, 5))],
    fixtures: room_of("""
      .. .. .. .. .. .. .. ## ##
      ## .. TB .. .. .. .. .. ..
      .. .. .. .. C< .. .. .. P<
      .. TA .. .. .. .. .. .. ..
      .. .. .. .. .. ## .. .. ##
      """),
  },
}

const uninvited_guests = Level {
  id: "uninvited-guests",
  title: "Uninvited Guests",
  story: "Somebody has bolted the chute to itself, so any letter at all can be its own cause. "
    + "You can’t choose which history you get. Make sure that every one of them delivers.",
  hint: "Stamp whatever comes out with both colors. That leaves the history in which nothing "
    + "comes out. Queue the real question at the hatch, and that one can’t happen.",
  par: 5,
  puzzle: Puzzle {
    stamps: [:red, :blue],
    stock: [:stamper(:red), :stamper(:blue)],
    mailbags: [bag([at(6, plain)], a: wish(red_and_blue, 5))],
    fixtures: room_of("""
      ## .. .. .. .. .. .. .. ##
      .. .. .. -v -< .. .. .. ..
      P> .. .. C> c^ .. .. .. TA
      .. .. .. .. .. .. .. .. ..
      ## ## .. .. .. .. .. .. ##
      """),
  },
  head_start: """
    ## .. .. .. .. .. .. .. ##
    .. .. .. -v -< .. .. .. ..
    P> .. .. C> c^ -> -> -> TA
    .. .. .. .. .. .. .. .. ..
    ## ## .. .. .. .. .. .. ##
    """,
}

const nobody_wrote = Level {
  id: "nobody-wrote",
  title: "The Reply Nobody Wrote",
  story: "The reply stamper is away for repairs, and the Colonel has written again. A reply "
    + "could always be its own cause. See to it that nothing else can happen.",
  hint: "Copy a reply to the tray and back into the chute, and drop anything else. Send the "
    + "real question to the chute too, but let whatever emerged trip a flap that turns it "
    + "away.",
  par: 9,
  puzzle: Puzzle {
    stamps: [:reply],
    stock: [:flap(:reply), :trip_flap, :copier],
    mailbags: [bag([at(2, plain)], a: wish(reply, closing_tick))],
    fixtures: room_of("""
      ## .. .. .. .. .. .. .. ##
      .. .. .. .. Cv .. .. .. ..
      .. P> .. .. .. .. .. .. ..
      .. .. .. .. .. .. .. .. ..
      ## .. .. .. .. .. .. TA ##
      """),
  },
}

const out_of_the_blue = Level {
  id: "out-of-the-blue",
  title: "Out of the Blue",
  story: "A collector wants a question with a blue stamp and no other. There has been no blue "
    + "ink in this building since 1911. There is plenty of red.",
  hint: "Make a loop that only a blue letter survives unchanged. Drop whatever comes out red, "
    + "and stamp a plain one red so that it contradicts itself. Queue the real question "
    + "behind.",
  par: 10,
  puzzle: Puzzle {
    stamps: [:red, :blue],
    stock: [:stamper(:red), :flap(:red), :flap(:blue), :copier],
    mailbags: [bag([at(6, plain)], a: wish(blue, closing_tick))],
    fixtures: room_of("""
      ## .. .. .. .. .. .. .. ##
      .. .. .. .. .. .. .. .. ..
      P> .. .. C> .. .. .. .. TA
      .. .. .. .. .. .. .. .. ..
      ## ## .. .. .. .. .. .. ..
      """),
  },
}

const only_if_asked = Level {
  id: "only-if-asked",
  title: "Only If Asked",
  story: "The Postmaster General’s examination. Deliver a reply that nobody wrote, before the "
    + "question arrives. But if no question is coming, deliver nothing at all.",
  hint: "Let the reply and the question share a trip flap. The reply should turn the question "
    + "away, and get back to the hatch only if the question has been over the flap as well.",
  par: 8,
  puzzle: Puzzle {
    stamps: [:reply],
    stock: [:flap(:reply), :flap(:reply), :trip_flap, :trip_flap, :copier],
    mailbags: [bag([at(4, plain)], a: wish(reply, 3)), bag([])],
    fixtures: room_of("""
      ## .. .. .. .. .. .. .. ##
      .. .. .. .. .. Cv .. .. ..
      .. .. P> .. .. .. .. .. ..
      .. .. .. .. .. .. TA .. ..
      ## ## .. .. .. .. .. .. ##
      """),
  },
}

const after_hours = Level {
  id: "after-hours",
  title: "After Hours",
  story: "Two letters are left, nobody is in a hurry, and the stockroom is unlocked. Deliver "
    + "them sensibly if you must, or find out what the chute will put up with.",
  hint: "A red flap will sort these two. For something harder, build a machine in which all "
    + "nine histories fit, or one in which none does.",
  par: 12,
  puzzle: Puzzle {
    stamps: [:reply, :red, :blue],
    stock: every_part.flat_map(part => List.filled(4, part)),
    mailbags: [
      bag([at(0, red), at(4, blue)], a: wish(red, closing_tick), b: wish(blue, closing_tick)),
    ],
    fixtures: room_of("""
      .. .. .. .. .. .. .. .. TA
      .. .. .. .. .. .. .. .. ..
      P> .. .. .. C> .. .. .. ..
      .. .. .. .. .. .. .. .. ..
      .. .. .. .. .. .. .. .. TB
      """),
  },
}
