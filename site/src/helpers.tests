import ./frame { Post }
import ./grid
import ./letter { Letter }
import ./plan
import ./room { Layout, Room }

pub const plain = Letter {}
pub const red = Letter { is_red: true }

// The plan gives the top rows, and the rest is bare floor.
pub fn room_with(top: Str) -> Room { plan.room_of(padded(top)) }
pub fn layout_with(top: Str) -> Layout { plan.tiles_of(padded(top)) }

fn padded(top: Str) -> Text {
  top + " ..".repeat(grid.square_count - top.words().list().size)
}

pub fn at(tick: Int, letter: Letter) -> Post { Post { tick, letter } }
