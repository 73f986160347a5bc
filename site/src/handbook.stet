// The rules of the game, as a dialog.
import icons { Icon }
import widgets/dialog
import widgets/shortcuts
import ./commands
import ./history { closing_tick }
import ./room { Part }
import ./toolbox { PartIcon, advice }

const sample_parts: List<Part> = [
  :belt, :stamper(:reply), :stamper(:red), :flap(:blue), :trip_flap, :copier,
]

pub view Handbook(on.close) {
  <dialog.Dialog class="handbook" aria-label="The clerk’s handbook" on.close={on.close()}>
    <header>
      <h2>"The clerk’s handbook"</h2>
      <button class="ghost icon" aria-label="Close" on.click={on.close()}>
        <Icon name={icons.x}/>
      </button>
    </header>
    <div class="pages">
      <div>
        <Rules/>
        <h3>"The parts"</h3>
        for part in sample_parts key part.title() {
          <p class="part"><PartIcon part={part}/>{advice(:lay(part))}</p>
        }
      </div>
      <div>
        <h3>"The keys"</h3>
        <p>
          "In the room, the arrows move about, Enter lays or turns a piece, and Delete takes it up. "
          "Hold Shift with an arrow to drag."
        </p>
        <shortcuts.Sheet commands={commands.commands}/>
      </div>
    </div>
  </dialog.Dialog>
}

view Rules() {
  <h3>"The chute"</h3>
  <p>
    "Whatever enters the chute at tick 10 comes out at tick 0. When you start the machine, the day "
    "is tried with nothing coming out, and then with each letter that the order’s stamps can make."
  </p>
  <p>
    "A history "
    <b>"fits"</b>
    " if what goes in is exactly what came out, stamps included. You win "
    "if at least one history fits and all that fit fill the order, whichever mailbag comes."
  </p>
  <h3>"The floor"</h3>
  <p>
    "Letters move one square a tick until tick {closing_tick}. They queue when they’re blocked, and "
    "the one that has been in the room longest goes first. A letter that runs onto bare floor is "
    "lost, which is allowed. Each tray must get just what’s ordered, and nothing more."
  </p>
}
