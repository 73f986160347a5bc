// Sending an order by link, and taking in the link that the page is opened with.
import browser
import icons { Icon }
import router
import widgets/dialog
import widgets/toasts
import ./docket { Parcel }
import ./link
import ./workshop

pub view LinkToSend(parcel: Parcel?) {
  var origin = window.origin
  live address = parcel.map(it => "{@origin}/#{link.write(it)}")

  <div class="sending">
    <button disabled={@address is none} on.click={copy_link(@address else return)}>
      <Icon name={icons.link}/>"Copy link"
    </button>
    if @address is some(address) {
      <textarea aria-label="Link" readonly value={address}></textarea>
    } else {
      <p>"Solve your order as it stands, and it gets a par and a link."</p>
    }
  </div>
}

action copy_link(address: Text) {
  restart if running

  if await Clipboard.write(address) {
    toasts.show("The link is copied.", kind: :success)
  } else {
    toasts.show("This browser wouldn’t copy it. Select the link’s text instead.", kind: :warning)
  }
}

pub view IncomingLink() {
  var refusal: link.LinkRefusal? = none

  task take_in {
    restart on router.fragment()

    text = router.fragment()
    if text.is_empty() { return }

    // Otherwise a reload would go back to this order, or bring it back once it's deleted.
    router.replace("/")
    @refusal = none
    workshop.receive(link.read(text)) catch reason { @refusal = reason }
  }

  if @refusal is some(refusal) {
    <dialog.AlertDialog aria-label="This link can’t be opened" on.close={@refusal = none}>
      <h2>"This link can’t be opened"</h2>
      <p>"{refusal.reason} Nothing has been changed."</p>
      <footer><button on.click={@refusal = none}>"OK"</button></footer>
    </dialog.AlertDialog>
  }
}
