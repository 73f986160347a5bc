// The mail room as something to build in. A clear button lies over each square of the picture.
import ./author
import ./grid { Direction, Square, square_count }
import ./hand
import ./open_order
import ./playback
import ./room_art { RoomArt }
import ./stroke { Stroke }

const right_button = 2

// The Tab key stops only at this square, and the arrow keys move it.
var cursor: Square = square_count / 2

pub view Board() {
  live tiles = open_order.machine.tiles()

  <div class="frame" class.playing={playback.is_playing} class.editing={author.is_editing}>
    <RoomArt machine={hand.preview} history={playback.on_stage} tick={playback.tick}/>
    <div
      class="squares"
      role="group"
      aria-label="The mail room"
      on.pointermove={follow(event)}
      on.pointerup={hand.end_drag(event.id)}
      on.pointercancel={hand.cancel_drag(event.id)}
      on.contextmenu={event.prevent_default()}
      on.keydown={press_key(event)}
    >
      for square in 0..square_count {
        <button
          id="square-{square}"
          class="plain"
          aria-label="{grid.name(square)}, {@tiles[square].describe()}"
          tabindex={if square == @cursor { 0 } else { -1 }}
          on.focus={@cursor = square}
          on.pointerdown={press(event, square)}
          // With this handler, the drag is followed even outside the board.
          on.pointermove={}
          on.click={if event.click_count == 0 { hand.apply(Stroke(hand.tool, square)) }}
        ></button>
      }
    </div>
  </div>
}

fn press(event: PointerEvent, square: Square) {
  if event.button == 0 { hand.begin_drag(event.id, Stroke(hand.tool, square)) }
  if event.button == right_button { hand.begin_drag(event.id, Stroke(hand.eraser, square)) }
}

fn follow(event: PointerEvent) {
  column = (event.x / event.width * F64(grid.columns)).floor().to_int() else return
  row = (event.y / event.height * F64(grid.rows)).floor().to_int() else return
  hand.drag_to(event.id, grid.square_at(column, row) else return)
}

fn press_key(event: KeyEvent) {
  if event.alt or event.ctrl or event.meta { return }
  match event.key {
    "ArrowRight" => step(:east, event.shift)
    "ArrowDown" => step(:south, event.shift)
    "ArrowLeft" => step(:west, event.shift)
    "ArrowUp" => step(:north, event.shift)
    "Delete" | "Backspace" => hand.apply(Stroke(hand.eraser, @cursor))
    else => return
  }

  event.prevent_default()
}

fn step(direction: Direction, is_dragging: Bool) {
  next = grid.neighbor(@cursor, direction) else return
  if is_dragging {
    var stroke = Stroke(hand.tool, @cursor)
    stroke.extend_to(next)
    hand.apply(stroke)
  }

  Window.focus("square-{next}")
}
