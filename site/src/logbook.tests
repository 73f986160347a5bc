import random
import ./grid { square_count }
import ./room { every_part }
import ./samples { random_piece }

const punctuation = ascii_set(`{}[],:`)

fn random_logbook(seed: u32) -> Logbook {
  var rng = random.new(seed)
  var book = Logbook { open_level: "second" }
  for id in ["first", "second", "third"] {
    var pieces = Pieces()
    for _ in 0..rng.below(4) {
      square = rng.below(square_count)
      pieces[square] = random_piece(edit rng, every_part)
    }

    book.machines[id] = pieces
    if rng.below(2) == 0 { book.fewest_pieces[id] = pieces.size }
  }

  book
}

fn entries_of(book: Logbook) -> List<Text> {
  var entries: List<Text> = ["{book.open_level} is open"]
  for id, count in book.fewest_pieces { entries.push("{id} took {count}") }
  for id, pieces in book.machines {
    for square, piece in pieces { entries.push("{id} has {json.encode(piece)} on {square}") }
  }

  entries
}

// Each of these has `damage` in place of one of the text's numbers or words, other than a key.
fn damaged_copies(text: Str, damage: Str) -> List<Text> {
  var copies = List<Text>(), from = text.bytes.skip(0, punctuation)
  while text.bytes[from..].find_in(punctuation) is some(length) {
    to = from + length
    if text[to] != ':' { copies.push("{text[..from]}{damage}{text[to..]}") }
    from = text.bytes.skip(to, punctuation)
  }

  copies
}

test "a logbook reads back as it was written" (book: Logbook) {
  expect from_text(json.encode(book)) == book
}

test "damage to any one value costs only the piece or the score that it's in" (seed: u32) {
  book = random_logbook(seed)
  for damage in ["45", "-1", "0.5", `"shredder"`, "null", "[]"] {
    for text in damaged_copies(json.encode(book), damage) {
      kept = entries_of(from_text(text) else Logbook {})
      expect entries_of(book).count(entry => not kept.has(entry)) == 1
    }
  }
}
