// An order as the text that follows a link's "#". That's its bytes and their checksum, in base64.
import bytes
import codec
import crc
import ./docket { Parcel, solves }
import ./flaws { flaws_of }

pub table Refusal | reason: Str {
  damaged         | "It’s damaged, or part of it is missing. Ask for it to be sent again."
  beyond_limits   | "Its order breaks the game’s limits on what an order can be."
  unsolved        | "It doesn’t show that its order can be solved at its par."
}

const checksum_size = 4

pub fn write(parcel: Parcel) -> Text { sealed(bytes.encode(parcel)) }

pub fn read(text: Str) -> Parcel fails Refusal {
  claim if succeeds { solves(result.draft, result.solution) }

  contents = unsealed(text) else fail Refusal.damaged
  parcel = bytes.try_decode<Parcel>(contents) else fail Refusal.beyond_limits
  if not flaws_of(parcel.draft).is_empty() { fail Refusal.beyond_limits }
  if not solves(parcel.draft, parcel.solution) { fail Refusal.unsolved }
  parcel
}

// Without the checksum, a slip in one character could give another order that's just as solvable.
fn sealed(contents: [u8]) -> Text {
  var all = List<u8>()
  all.put_be32(crc.crc32(0, contents))
  all.extend(contents)
  codec.base64_url(all)
}

fn unsealed(text: Str) -> List<u8>? {
  all = try codec.from_base64_exact(text, codec.base64_url_safe)
  checksum = try all.be32(0)
  contents = all[checksum_size..]
  if checksum == crc.crc32(0, contents) { contents } else { none }
}

pub proof fn opens_as_sent(parcel: Parcel) {
  require solves(parcel.draft, parcel.solution)
  claim read(write(parcel)) == parcel
}
