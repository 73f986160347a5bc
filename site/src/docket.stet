// One of the player's own orders, written or received, with its machine and its scores.
import bytes { Bytes }
import json { Json }
import ./draft { Draft }
import ./flaws { puzzle_of }
import ./machine { Machine, Pieces, is_allowed, readable_pieces }
import ./touches { are_finishing_touches, is_touched_up }
import ./wording { Wording }

// An order as it's sent. The solution shows that it can be solved, and its size is the par.
pub data Parcel is Bytes { wording: Wording, draft: Draft, solution: Pieces }

pub type Docket {
  pub readonly wording: Wording,
  pub readonly draft: Draft,
  pub readonly is_received: Bool,
  pub readonly pieces: Pieces = Map(),
  // The machine that made the par. Only a parcel gives it out.
  solution: Pieces? = none,
  // An author has no need of this, since their best is the par.
  recipients_best: Int? = none,
}
  // A par always has a machine behind it, which solves the order as it now stands.
  claim every method {
    if old @has_honest_par() { @has_honest_par() }
  }
  // A received order is passed on just as it came.
  claim every method {
    @is_received == old @is_received and if @is_received { @parcel() == old @parcel() }
  }

pub Docket is Json { is_saved = true }

spec fn Docket.has_honest_par(self) -> Bool {
  if @solution is some(pieces) { solves(@draft, pieces) } else { true }
}

// Whether the order can be started, allows all of these pieces, and is solved by them.
pub fn solves(draft: Draft, pieces: Pieces) -> Bool {
  claim if result {
    every square, _ in pieces { draft.layout[square] == :floor }
  }

  claim if puzzle_of(draft) is some(finished) and is_allowed(draft.layout, draft.stock, pieces) {
    result == (finished.verdict_on(draft.machine_of(pieces)) == :solved)
  }

  puzzle = puzzle_of(draft) else return false
  machine = draft.machine_of(pieces)
  machine.pieces == pieces and puzzle.verdict_on(machine) == :solved
}

pub fn Docket.written(wording: Wording, draft: Draft) -> Docket {
  claim result.wording == wording and result.draft == draft
  claim result.pieces.is_empty() and result.par() is none and result.best() is none

  Docket { wording, draft, is_received: false }
}

pub fn Docket.received(parcel: Parcel) -> Docket {
  claim result.parcel() == parcel and result.par() == parcel.solution.size
  claim result.is_received and result.pieces.is_empty() and result.best() is none

  Docket {
    wording: parcel.wording,
    draft: parcel.draft,
    is_received: true,
    solution: parcel.solution,
  }
}

// As in the logbook, a piece or a score that can't be read doesn't spoil the rest.
pub fn Docket.from_saved(saved: json.Node) -> Docket {
  Docket {
    wording: saved.at("wording").decode<Wording>(),
    draft: saved.at("draft").decode<Draft>(),
    is_received: saved.at("is_received").bool(),
    pieces: if saved.at("pieces").as_list() is some(pairs) {
      readable_pieces(pairs)
    } else {
      Map()
    },
    solution: saved.at("solution").decode<Pieces?>() catch _ { none },
    recipients_best: saved.at("recipients_best").as_int(),
  }
}

pub fn Docket.par(self) -> Int? { @solution?.size }

pub fn Docket.best(self) -> Int? {
  if @is_received { @recipients_best } else { @par() }
}

pub fn Docket.machine(self) -> Machine { @draft.machine_of(@pieces) }

pub fn Docket.parcel(self) -> Parcel? {
  claim result?.solution.size == @par()

  Parcel { wording: @wording, draft: @draft, solution: try @solution }
}

pub fn Docket.keep(edit self, pieces: Pieces) {
  claim identical(self, Docket { ..old self, pieces })

  @pieces = pieces
}

pub fn Docket.reword(edit self, wording: Wording) {
  require not @is_received
  claim identical(self, Docket { ..old self, wording })

  @wording = wording
}

pub fn Docket.revise(edit self, draft: Draft) {
  require not @is_received
  claim @draft == draft and @wording == old @wording
  claim if draft == old @draft {
    identical(self, old self)
  } else if old @solution is some(pieces)
      and are_finishing_touches(old @draft, draft, pieces)
      and solves(draft, pieces) {
    @parcel() == Parcel { wording: @wording, draft, solution: pieces }
      and @par() == old @par()
      and @best() == old @best()
  } else {
    @par() is none and @best() is none
  }

  // No change makes a par higher or lower, or gives one to an order that had none.
  claim @par() is none or @par() == old @par()

  // The machine loses just what `Machine.rebuilt` leaves out.
  claim draft == old @draft or @pieces == draft.machine_of(old @pieces).pieces

  if draft == @draft { return }

  // Even a finishing touch can defeat a machine, as when a crate holds up a letter.
  keeps_par = @solution is some(pieces) and is_touched_up(@draft, draft) and solves(draft, pieces)
  @draft = draft
  @pieces = @machine().pieces
  if not keeps_par { @solution = none }
}

// Scores these pieces, if they solve the order.
pub fn Docket.credit(edit self, pieces: Pieces) {
  claim if solves(@draft, pieces) {
    @best() == min(pieces.size, old @best() else pieces.size)
  } else {
    identical(self, old self)
  }

  claim @wording == old @wording and @draft == old @draft and @pieces == old @pieces

  if not solves(@draft, pieces) { return }
  if @best() is some(count) and count <= pieces.size { return }
  if @is_received { @recipients_best = pieces.size } else { @solution = pieces }
}
