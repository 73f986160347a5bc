// The picture of the whole mail room.
import ./envelope { Envelope }
import ./frame { Item, ticks_back }
import ./grid { Square, square_count }
import ./history { History }
import ./lanes { lanes_on }
import ./machine { Machine }
import ./room { Tile }
import ./tile_art { Bolts, Conveyor, TileArt }

const square_size = 100

// A letter lies this far below the middle of a tray, which leaves the label clear.
const tray_drop = 21

pub view RoomArt(machine: Machine, history: History?, tick: Int) {
  live tiles = machine.tiles()
  live raised_flaps: List<Square> = if history is some(shown) {
    shown.frames[tick].raised_flaps
  } else {
    []
  }

  <svg viewBox="0 0 {grid.columns * square_size} {grid.rows * square_size}" aria-hidden="true">
    for square in 0..square_count {
      <g transform={centered_on(square)}>
        <rect class="floor" class.pale={square % 2 == 0} x="-50" y="-50" width="100" height="100"/>
        if machine.fixtures[square] is :piece(_) { <Bolts/> }
        if @tiles[square] is :piece(_) {
          <g class.laid={machine.pieces.has(square)}>
            <Conveyor lanes={lanes_on(@tiles, square)}/>
          </g>
        }
      </g>
    }
    // These come after all of the floor, since a spout reaches over the next square.
    for square in 0..square_count {
      <g class.laid={machine.pieces.has(square)} transform={centered_on(square)}>
        <TileArt
          tile={@tiles[square]}
          lamps_lit={if tick <= ticks_back { tick } else { 0 }}
          is_raised={@raised_flaps.has(square)}
        />
      </g>
    }
    if history is some(shown) { <Letters history={shown} tick={tick}/> }
  </svg>
}

view Letters(history: History, tick: Int) {
  live deliveries = history.deliveries()

  for index, delivery in @deliveries if delivery.tick < tick key index {
    square = history.room.tiles.find(:tray(delivery.tray)) else continue
    <g class="delivered" transform="{centered_on(square)} translate(0 {tray_drop})">
      <Envelope contents={delivery.letter}/>
    </g>
  }

  // At tick 0 a new history may just have begun, whose letters shouldn't glide in from the last
  // one.
  <g class.gliding={tick > 0}>
    for item in history.frames[tick].items {
      <MovingLetter item={item} tile={history.room.tiles[item.square]} tick={tick}/>
    }
  </g>
}

view MovingLetter(item: Item, tile: Tile, tick: Int) {
  live y = center_y(item.square) + if tile is :tray(_) { tray_drop } else { 0 }

  <g class="letter" style.translate="{center_x(item.square)}px {@y}px">
    <g
      class.traveler={item.is_from_chute}
      class.emerging={tile is :chute(_) and tick == 0}
      class.entering={tile is :chute(_) and tick > 0}
      class.arriving={tile is :slot(_)}
      class.stamping={tile is :piece(piece) and piece.part is :stamper(_)}
      class.falling={tile == :floor}
    >
      <Envelope contents={item.letter}/>
    </g>
  </g>
}

fn center_x(square: Square) -> Int { grid.column_of(square) * square_size + square_size / 2 }
fn center_y(square: Square) -> Int { grid.row_of(square) * square_size + square_size / 2 }
fn centered_on(square: Square) -> Text { "translate({center_x(square)} {center_y(square)})" }
