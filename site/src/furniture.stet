// The fixtures that an author can put down besides bolted pieces, in the toolbox's order.
import widgets/shortcuts
import ./room { Tile }

pub table Furniture | tile: Tile    | keys: shortcuts.Keys {
  crate             | :crate        | "x"
  slot              | :slot(:east)  | "l"
  chute             | :chute(:east) | "c"
  tray_a            | :tray(:a)     | "a"
  tray_b            | :tray(:b)     | "b"
}
