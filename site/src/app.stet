// The Yesterday Mail Chute, a puzzle about a mail room whose chute delivers into the past.
import icons { Icon }
import widgets/dialog
import widgets/tabs
import widgets/toasts
import widgets/tooltips
import ./author
import ./board { Board }
import ./commands { run_shortcut }
import ./double_click { ignore_second_halves }
import ./findings { Findings, StartButton, VerdictCard }
import ./handbook { Handbook }
import ./levels
import ./open_order
import ./order_slip { OrderSlip }
import ./postmark { Postmark }
import ./saves
import ./sending { IncomingLink }
import ./terms_form { TermsForm }
import ./toolbox { AuthorsToolbox, Toolbox }
import ./tracks { Tracks }
import ./wording_fields { focus_title }
import ./workshop
import ./your_orders { YourOrders }

// No order is deleted until the player has said yes.
claim before saves.delete_docket(_) { dialog.confirm returned true }

view Page() {
  var is_reading = false
  var is_listing = false

  <div class="office dark" on.mount={ignore_second_halves()} on.keydown={run_shortcut(event)}>
    <header>
      <h1>"The " <em>"Yesterday"</em> " Mail Chute"</h1>
      <button class="ghost" on.click={@is_reading = true}>
        <Icon name={icons.book_open}/>"Rules"
      </button>
      <LevelTabs/>
      <div class="own-orders">
        <button on.click={@is_listing = true}><Icon name={icons.archive}/>"Your orders"</button>
        <button
          on.click={
            workshop.write_order()
            focus_title()
          }
        >
          <Icon name={icons.pen_line}/>"Write an order"
        </button>
      </div>
    </header>
    <main>
      <tabs.Panel id="orders" class="desk">
        <OrderSlip key={open_order.id}/>
        <div class="bench">
          if author.is_editing { <AuthorsToolbox/> } else { <Toolbox/> }
          <Board/>
        </div>
        <div class="inquest"><StartButton/><VerdictCard/><Findings/></div>
        <div class="below-bench">
          <Tracks/>
          if author.is_editing { <TermsForm/> }
        </div>
      </tabs.Panel>
    </main>
    if @is_reading { <Handbook on.close={@is_reading = false}/> }
    if @is_listing { <YourOrders on.close={@is_listing = false}/> }
    <IncomingLink/>
    <dialog.ConfirmDialog/>
    <toasts.ToastList/>
    <tooltips.Tooltips/>
  </div>
}

view LevelTabs() {
  <tabs.Tabs
    id="orders"
    aria-label="Orders"
    items={List.filled_by(levels.all.size, index => some(Int(index)))}
    selected={open_order.level_index}
    on.select={workshop.open(levels.all[value else return].id)}
  >
    view label(item) {
      if item is some(index) { <LevelStamp index={index}/> }
    }
  </tabs.Tabs>
}

view LevelStamp(index: Int) {
  live level = levels.all[index]

  <span class="sr-only">"Order "</span>
  "{index + 1}"
  <Postmark best={saves.fewest_pieces.get(@level.id)} par={@level.par}/>
}
