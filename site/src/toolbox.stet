// The row of tools above the board, and a line about the one that's in hand.
import icons { Icon }
import ./edits
import ./furniture { Furniture }
import ./hand
import ./lanes { Lane }
import ./open_order
import ./room { Part, Piece, every_part }
import ./stroke { Tool, bolting }
import ./tile_art { Conveyor, PieceArt, TileArt }

pub view Toolbox() {
  <div class="toolbox">
    <div class="tools" role="group" aria-label="Tools" class.crowded={open_order.parts.size > 5}>
      for part in open_order.parts key part.title() {
        <ToolButton tool={:lay(part)}>
          <PartIcon part={part}/>
          if open_order.machine.spare(part) is some(count) {
            <span class="spare" class.gone={count == 0}>"{count}"</span>
          }
        </ToolButton>
      }
      <Eraser/>
    </div>
    <div class="edits">
      <button
        class="ghost icon"
        aria-label="Undo"
        data-tip="Undo"
        disabled={not edits.can_undo}
        on.click={edits.undo_step()}
      >
        <Icon name={icons.undo_2}/>
      </button>
      <button
        class="ghost icon"
        aria-label="Redo"
        data-tip="Redo"
        disabled={not edits.can_redo}
        on.click={edits.redo_step()}
      >
        <Icon name={icons.redo_2}/>
      </button>
      <button
        class="ghost icon"
        aria-label="Reset the room"
        data-tip="Reset the room"
        disabled={open_order.machine == open_order.first_machine}
        on.click={edits.reset_room()}
      >
        <Icon name={icons.rotate_ccw}/>
      </button>
    </div>
  </div>
  <p class="advice">{advice(hand.tool)}</p>
}

pub view AuthorsToolbox() {
  <div class="tools furniture" role="group" aria-label="Fixtures">
    for item in Furniture.all {
      <ToolButton tool={:furnish(item.tile)}>
        <svg viewBox="-62 -50 124 100" aria-hidden="true"><TileArt tile={item.tile}/></svg>
      </ToolButton>
    }
    <Eraser/>
  </div>
  <div class="tools crowded bolted" role="group" aria-label="Bolted pieces">
    for part in every_part key part.title() {
      <ToolButton tool={bolting(part)}><PartIcon part={part}/></ToolButton>
    }
  </div>
  <p class="advice">{advice(hand.tool)}</p>
}

view Eraser() {
  <ToolButton tool={hand.eraser}>
    <span class="eraser"><Icon name={icons.eraser}/></span>
  </ToolButton>
}

view ToolButton(tool: Tool, children: view()) {
  <button
    class="plain tool"
    aria-label={tool.title()}
    aria-pressed={tool == hand.tool}
    on.click={hand.pick(tool)}
  >
    children()
    <span class="name">{tool.title()}</span>
  </button>
}

pub view PartIcon(part: Part) {
  <svg viewBox="-50 -40 100 80" aria-hidden="true">
    if part == :belt { <Conveyor lanes={[Lane { from: :east, to: :east }]}/> }
    <PieceArt piece={Piece { part, facing: :east }}/>
  </svg>
}

pub fn advice(tool: Tool) -> Text {
  match tool {
    :lay(part) => part_advice(part)
    :eraser => "Click or drag to take pieces up. A right click does that with any tool."
    :furnish(:floor) => "Click or drag to clear the order’s floor. Your own pieces stay."
    :furnish(:crate) => "Click or drag to put down crates, which block letters."
    :furnish(:slot(_) | :chute(_)) => "Click a square to move it there, and click again to turn it."
    :furnish(:tray(tray)) => "Click a square to move tray {tray.label} there."
    :furnish(:piece(piece)) => "Bolted down. {part_advice(piece.part)}"
  }
}

fn part_advice(part: Part) -> Text {
  match part {
    :belt => "Drag across the floor to lay belts, and click a piece to turn it."
    :stamper(:reply) => "The reply stamper is a belt that turns questions into replies."
    :stamper(stamp) =>
      "The {stamp.name} stamper is a belt that gives each letter a {stamp.name} stamp."
    :flap(:reply) => "The reply flap turns replies along its arrow. Questions go straight on."
    :flap(stamp) => "The {stamp.name} flap turns {stamp.name}-stamped letters along its arrow. Others go straight on."
    :trip_flap => "The trip flap lets one letter go straight on, turns the next, and so on."
    :copier => "The copier sends a letter straight on, and a copy along its arrow a tick later."
  }
}
