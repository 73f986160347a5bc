// The Yesterday Mail Chute, a puzzle about a mail room whose chute delivers into the past.
import widgets/tabs
import ./levels
import ./order_slip { OrderSlip }
import ./room_art { RoomArt }

var level_index = 0
live level = levels.all[@level_index]

view Page() {
  <div class="office dark">
    <header>
      <h1>"The " <em>"Yesterday"</em> " Mail Chute"</h1>
      <LevelTabs/>
    </header>
    <main>
      <tabs.Panel id="orders" class="desk">
        <OrderSlip level={@level} number={@level_index + 1}/>
        <div class="bench"><RoomArt machine={@level.first_machine()}/></div>
      </tabs.Panel>
    </main>
  </div>
}

view LevelTabs() {
  <tabs.Tabs
    id="orders"
    aria-label="Orders"
    items={List.filled_by(levels.all.size, index => Int(index))}
    selected={@level_index}
    on.select={@level_index = value}
  >
    view label(index) { <span class="sr-only">"Order "</span> "{index + 1}" }
  </tabs.Tabs>
}
