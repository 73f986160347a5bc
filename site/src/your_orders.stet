// The list of the orders that the player has written or received, as a dialog.
import icons { Icon }
import widgets/dialog
import ./docket { Docket }
import ./flaws { flaws_of }
import ./open_order
import ./postmark { Postmark }
import ./saves
import ./workshop

pub view YourOrders(on.close) {
  <dialog.Dialog class="your-orders" aria-label="Your orders" on.close={on.close()}>
    <header>
      <h2>"Your orders"</h2>
      <button class="ghost icon" aria-label="Close" on.click={on.close()}>
        <Icon name={icons.x}/>
      </button>
    </header>
    if saves.dockets.is_empty() {
      <p>"There are none yet. Write an order, or open a link that a friend has sent."</p>
    }
    <ul class="list" tabindex="-1">
      for id, docket in saves.dockets {
        <li>
          <button
            class="plain entry"
            aria-current={if id == open_order.id { "true" }}
            on.click={
              workshop.open(id)
              on.close()
            }
          >
            <b>{docket.wording.title}</b>
            <small>{standing(docket)}</small>
            <Postmark best={docket.best()} par={docket.par()}/>
          </button>
          <button
            class="ghost icon"
            aria-label="Delete {docket.wording.title}"
            on.click={ask_to_delete(id, docket.wording.title)}
          >
            <Icon name={icons.trash_2}/>
          </button>
        </li>
      }
    </ul>
  </dialog.Dialog>
}

fn standing(docket: Docket) -> Text {
  var facts: List<Text> = [if docket.is_received { "Sent to you" } else { "Written by you" }]
  if not flaws_of(docket.draft).is_empty() { facts.push("unfinished") }
  if docket.par() is some(count) { facts.push("par {count}") }
  if docket.best() is some(count) { facts.push("your best {count}") }
  facts.join(" · ")
}

action ask_to_delete(id: Text, title: Text) {
  skip if running

  is_sure = await dialog.confirm(
    "Delete “{title}”?",
    detail: "Its machine and its score go with it. This can’t be undone.",
    accept: "Delete",
    is_destructive: true,
  )
  if is_sure { workshop.delete_order(id) }
}
