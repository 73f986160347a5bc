// The picture of the whole mail room.
import ./grid { Square, square_count }
import ./lanes { lanes_on }
import ./machine { Machine }
import ./tile_art { Bolts, Chute, Conveyor, Crate, PieceArt, Slot, TrayArt }

const square_size = 100

pub view RoomArt(machine: Machine) {
  live room = machine.room()

  <svg viewBox="0 0 {grid.columns * square_size} {grid.rows * square_size}" aria-hidden="true">
    for square in 0..square_count {
      <g transform={centered_on(square)}>
        <rect class="floor" class.pale={square % 2 == 0} x="-50" y="-50" width="100" height="100"/>
        if machine.fixtures.tiles[square] is :piece(_) { <Bolts/> }
        if @room.tiles[square] is :piece(_) { <Conveyor lanes={lanes_on(@room, square)}/> }
      </g>
    }
    // These come after all of the floor, since a spout reaches over the next square.
    for square in 0..square_count {
      <g transform={centered_on(square)}>
        match @room.tiles[square] {
          :floor => {}
          :crate => <Crate/>
          :slot(facing) => <Slot facing={facing}/>
          :chute(facing) => <Chute facing={facing} lamps_lit={0}/>
          :tray(tray) => <TrayArt tray={tray}/>
          :piece(piece) => <PieceArt piece={piece}/>
        }
      </g>
    }
  </svg>
}

fn center_x(square: Square) -> Int { grid.column_of(square) * square_size + square_size / 2 }
fn center_y(square: Square) -> Int { grid.row_of(square) * square_size + square_size / 2 }
fn centered_on(square: Square) -> Text { "translate({center_x(square)} {center_y(square)})" }
