// Works out how neighboring pieces join up, so that the belts can be drawn as one track.
import ./grid { Direction, Square }
import ./room { Layout, Piece }

// One way across a square, given by a letter's heading as it comes in and as it goes out.
pub data Lane { from: Direction, to: Direction }

pub fn lanes_on(tiles: Layout, square: Square) -> List<Lane> {
  :piece(piece) = tiles[square] else return []
  var lanes = List<Lane>()
  for from in Direction.all {
    if not is_fed(tiles, square, from) { continue }
    if from != piece.facing and can_be_crossed(piece) { lanes.push(Lane { from, to: from }) }
    if from != grid.opposite(piece.facing) { lanes.push(Lane { from, to: piece.facing }) }
  }

  if lanes.is_empty() { [Lane { from: piece.facing, to: piece.facing }] } else { lanes }
}

// Whether the square behind this one could send a letter onto it with this heading.
pub fn is_fed(tiles: Layout, square: Square, heading: Direction) -> Bool {
  behind = grid.neighbor(square, grid.opposite(heading)) else return false
  match tiles[behind] {
    :slot(facing) | :chute(facing) => facing == heading
    :piece(piece) =>
      piece.facing == heading or (can_be_crossed(piece) and is_fed(tiles, behind, heading))
    :floor | :crate | :tray(_) => false
  }
}

// Whether some letters go straight over this piece, whichever way it faces.
pub fn can_be_crossed(piece: Piece) -> Bool { piece.part is :flap(_) | :trip_flap | :copier }
