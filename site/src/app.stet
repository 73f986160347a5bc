// The Yesterday Mail Chute, a puzzle about a mail room whose chute delivers into the past.
import icons { Icon }
import widgets/tabs
import widgets/toasts
import widgets/tooltips
import ./board { Board }
import ./commands { run_shortcut }
import ./findings { Findings, StartButton, VerdictCard }
import ./handbook { Handbook }
import ./levels
import ./order_slip { OrderSlip }
import ./toolbox { Toolbox }
import ./tracks { Tracks }
import ./workshop

view Page() {
  var is_reading = false

  <div class="office dark" on.keydown={run_shortcut(event)}>
    <header>
      <h1>"The " <em>"Yesterday"</em> " Mail Chute"</h1>
      <button class="ghost" on.click={@is_reading = true}>
        <Icon name={icons.book_open}/>"Rules"
      </button>
      <LevelTabs/>
    </header>
    <main>
      <tabs.Panel id="orders" class="desk">
        <OrderSlip
          level={workshop.level}
          number={workshop.level_index + 1}
          pieces={workshop.machine.pieces.size}
          best={workshop.fewest_pieces.get(workshop.level.id)}
        />
        <div class="bench"><Toolbox/><Board/></div>
        <div class="inquest"><StartButton/><VerdictCard/><Findings/></div>
        <Tracks/>
      </tabs.Panel>
    </main>
    if @is_reading { <Handbook on.close={@is_reading = false}/> }
    <toasts.ToastList/>
    <tooltips.Tooltips/>
  </div>
}

view LevelTabs() {
  <tabs.Tabs
    id="orders"
    aria-label="Orders"
    items={List.filled_by(levels.all.size, index => Int(index))}
    selected={workshop.level_index}
    on.select={workshop.open_level(value)}
  >
    view label(index) { <LevelStamp index={index}/> }
  </tabs.Tabs>
}

view LevelStamp(index: Int) {
  live level = levels.all[index]

  <span class="sr-only">"Order "</span>
  "{index + 1}"
  if workshop.fewest_pieces.get(@level.id) is some(count) {
    is_at_par = count <= @level.par
    <span class="postmark" class.gold={is_at_par}>
      if is_at_par { <Icon name={icons.star}/> } else { <Icon name={icons.check}/> }
    </span>
    <span class="sr-only">
      if is_at_par { " solved at par" } else { " solved" }
    </span>
  }
}
