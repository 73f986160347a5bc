// The Yesterday Mail Chute, a puzzle about a mail room whose chute delivers into the past.
import widgets/tabs
import widgets/toasts
import widgets/tooltips
import ./board { Board }
import ./findings { Findings, StartButton, VerdictCard }
import ./levels
import ./order_slip { OrderSlip }
import ./toolbox { Toolbox }
import ./tracks { Tracks }
import ./workshop

view Page() {
  <div class="office dark">
    <header>
      <h1>"The " <em>"Yesterday"</em> " Mail Chute"</h1>
      <LevelTabs/>
    </header>
    <main>
      <tabs.Panel id="orders" class="desk">
        <OrderSlip level={workshop.level} number={workshop.level_index + 1}/>
        <div class="bench"><Toolbox/><Board/></div>
        <div class="inquest"><StartButton/><VerdictCard/><Findings/></div>
        <Tracks/>
      </tabs.Panel>
    </main>
    <toasts.ToastList/>
    <tooltips.Tooltips/>
  </div>
}

view LevelTabs() {
  <tabs.Tabs
    id="orders"
    aria-label="Orders"
    items={List.filled_by(levels.all.size, index => Int(index))}
    selected={workshop.level_index}
    on.select={workshop.open_level(value)}
  >
    view label(index) { <span class="sr-only">"Order "</span> "{index + 1}" }
  </tabs.Tabs>
}
