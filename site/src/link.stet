// An order as the text that follows a link's "#". That's its bytes and their checksum, in base64.
import bytes
import codec
import crc
import ./docket { Parcel, solves }
import ./flaws { flaws_of, puzzle_of }
import ./machine { Machine }

pub table LinkRefusal | reason: Str {
  damaged             | "It’s damaged, or part of it is missing. Ask for it to be sent again."
  beyond_limits       | "Its order breaks the game’s limits on what an order can be."
  unsolved            | "It doesn’t show that its order can be solved at its par."
}

const checksum_size = 4

spec fn holds(text: Str, parcel: Parcel) -> Bool {
  unsealed(text) is some(contents) and bytes.spells(contents, parcel)
}

pub fn write(parcel: Parcel) -> Text {
  claim holds(result, parcel)

  sealed(bytes.encode(parcel))
}

pub fn read(text: Str) -> Parcel fails LinkRefusal {
  claim if succeeds { solves(result.draft, result.solution) }

  // Whoever opens it can build a machine that solves it with just as many pieces as its par.
  claim if succeeds {
    puzzle_of(result.draft) is some(puzzle) and any machine: Machine {
      puzzle.owns(machine)
        and puzzle.verdict_on(machine) == :solved
        and machine.pieces.size == result.solution.size
    }
  }

  // A link opens as exactly the order that was sent.
  claim every sent: Parcel {
    if holds(text, sent) and succeeds { result == sent }
  }

  contents = unsealed(text) else fail LinkRefusal.damaged
  parcel = bytes.try_decode<Parcel>(contents) else fail LinkRefusal.beyond_limits
  if not flaws_of(parcel.draft).is_empty() { fail LinkRefusal.beyond_limits }
  if not solves(parcel.draft, parcel.solution) { fail LinkRefusal.unsolved }
  parcel
}

// Without the checksum, a slip in one character could give another order that's just as solvable.
fn sealed(contents: [u8]) -> Text {
  var all = List<u8>()
  all.put_be32(crc.crc32(0, contents))
  all.extend(contents)
  codec.base64_url(all)
}

fn unsealed(text: Str) -> List<u8>? {
  all = try codec.from_base64_exact(text, codec.base64_url_safe)
  checksum = try all.be32(0)
  contents = all[checksum_size..]
  if checksum == crc.crc32(0, contents) { contents } else { none }
}
