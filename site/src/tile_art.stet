// Drawings of what stands on the floor. Each fills a square 100 wide, centered on the origin.
import ./envelope { Mark }
import ./frame { ticks_back }
import ./grid { Direction }
import ./lanes { Lane }
import ./letter { Stamp }
import ./room { Piece, Tile, Tray }

pub view TileArt(tile: Tile, lamps_lit: Int = 0, is_raised: Bool = false) {
  match tile {
    :floor => {}
    :crate => <Crate/>
    :slot(facing) => <Slot facing={facing}/>
    :chute(facing) => <Chute facing={facing} lamps_lit={lamps_lit}/>
    :tray(tray) => <TrayArt tray={tray}/>
    :piece(piece) => <PieceArt piece={piece} is_raised={is_raised}/>
  }
}

// The rails all go down first, so that lanes which fork or merge look like one belt.
pub view Conveyor(lanes: [Lane]) {
  live outline = lanes.map(curve).join(" ")

  <path class="rails" d={@outline}/>
  <path class="rubber" d={@outline}/>
  <path class="treads" d={@outline}/>
}

fn curve(lane: Lane) -> Text {
  "M {-50 * lane.from.across} {-50 * lane.from.down} Q 0 0 {50 * lane.to.across} {50 * lane.to.down}"
}

pub view PieceArt(piece: Piece, is_raised: Bool = false) {
  live turn = "rotate({piece.facing.degrees})"

  match piece.part {
    :belt => <path class="chevron" transform={@turn} d="M 22 -11 l 12 11 l -12 11"/>
    :stamper(stamp) => <g class="ink-{stamp.name}">
      <path class="pointer" transform={@turn} d="M 33 -13 l 15 13 l -15 13 Z"/>
      <Stamper stamp={stamp}/>
    </g>
    :flap(stamp) => <g class="ink-{stamp.name}">
      <Flap facing={piece.facing}/>
      <Mark stamp={stamp}/>
    </g>
    :trip_flap => <g class="trip" class.raised={is_raised}>
      <Flap facing={piece.facing}/>
      <path class="lever" d="M -10 8 h 20 M -9 8 L {if is_raised { "0 -11" } else { "11 0" }}"/>
    </g>
    :copier => <g class="copier">
      <path class="pointer" transform={@turn} d="M 33 -13 l 15 13 l -15 13 Z"/>
      <rect class="housing" x="-30" y="-30" width="60" height="60" rx="9"/>
      <rect class="sheet" x="-19" y="-17" width="28" height="21" rx="2"/>
      <rect class="sheet" x="-9" y="-5" width="28" height="21" rx="2"/>
    </g>
  }
}

view Stamper(stamp: Stamp) {
  <rect class="housing" x="-30" y="-30" width="60" height="60" rx="9"/>
  <path class="sheet" d="M -6 2 v 9 h -14 v 9 h 40 v -9 h -14 v -9"/>
  <circle class="sheet" cy="-9" r="15"/>
  <g transform="translate(0 -9) scale(0.75)"><Mark stamp={stamp}/></g>
}

view Flap(facing: Direction) {
  <path
    class="housing"
    transform="rotate({facing.degrees})"
    d="M 48 0 L 14 22 A 26 26 0 1 1 14 -22 Z"
  />
  <circle class="sheet" r="18"/>
}

pub view Bolts() {
  <rect class="plate" x="-48" y="-48" width="96" height="96" rx="6"/>
  <path class="bolts" d="M -39 -39 h 0 M 39 -39 h 0 M -39 39 h 0 M 39 39 h 0"/>
}

view Crate() {
  <rect class="crate" x="-42" y="-42" width="84" height="84" rx="4"/>
  <path class="slats" d="M -31 -31 h 62 v 62 h -62 Z l 62 62 M 31 -31 l -62 62"/>
}

view Slot(facing: Direction) {
  <Spout facing={facing}/>
  <rect class="postbox" x="-38" y="-38" width="76" height="76" rx="12"/>
  <rect class="slit" x="-27" y="2" width="54" height="14" rx="4"/>
  <text class="engraving" y="-10">"POST"</text>
}

view TrayArt(tray: Tray) {
  <rect class="tray" x="-45" y="-47" width="90" height="94" rx="9"/>
  <rect class="felt" x="-37" y="-41" width="74" height="82" rx="4"/>
  <text class="tray-name" y="-12">{tray.label}</text>
}

// The lamps round the rim count up to the tick when the hatch opens.
view Chute(facing: Direction, lamps_lit: Int) {
  <Spout facing={facing}/>
  <circle class="rim" r="43"/>
  for lamp in 1..=ticks_back {
    <circle
      class="lamp"
      class.lit={lamp <= lamps_lit}
      transform="rotate({lamp * 36})"
      cy="-37"
      r="3.6"
    />
  }
  <circle class="well" r="31"/>
  <g class="vortex">
    for arm in 0..4 {
      <path transform="rotate({arm * 90})" d="M 3 0 C 8 -13 -6 -26 -21 -17"/>
    }
  </g>
}

view Spout(facing: Direction) {
  <path class="rim" transform="rotate({facing.degrees})" d="M 20 -29 H 46 L 60 0 L 46 29 H 20 Z"/>
}
