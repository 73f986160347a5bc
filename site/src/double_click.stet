// Keeps the second half of a double click or tap from reaching what the first has uncovered.
// Stet drops such a click by itself, but not the press, and it's the press that builds in the room.
import browser

// A click may take these away, and leave something else under the pointer. Anything but a dialog
// has to ask to be guarded, as "Next order" does.
const covers = "dialog, [data-guards-double-click]"
const longest_gap = 500ms
const farthest_slip_px = 50.0

data Click { event: browser.PointerEvent, cover: Element }

var first_half: Click? = none
var is_second_half = false

// These listeners come before any other, so they guard every dialog and all that's behind it.
pub fn ignore_second_halves() {
  window.on_pointerdown(event => note_press(event), capture: true)
  window.on_mousedown(event => drop_if_second_half(event), capture: true)
  window.on_pointerup(event => drop_if_second_half(event), capture: true)
  window.on_click(event => note_click(event), capture: true)
}

fn note_press(press: browser.PointerEvent) {
  @is_second_half = @first_half is some(first)
    and not first.cover.is_connected
    and (press.client_x - first.event.client_x).abs() < farthest_slip_px
    and (press.client_y - first.event.client_y).abs() < farthest_slip_px
  if @is_second_half { drop_if_second_half(press) } else { @first_half = none }
}

fn note_click(click: browser.PointerEvent) {
  is_by_keyboard = click.detail == 0
  if is_by_keyboard { return }
  if @is_second_half { return drop_if_second_half(click) }
  remember(Click { event: click, cover: click.target_element?.closest(covers) else return })
}

action remember(click: Click) {
  restart if running

  @first_half = click
  await sleep(longest_gap)
  @first_half = none
}

fn drop_if_second_half(event: browser.Event) {
  if not @is_second_half { return }
  event.prevent_default()
  event.stop_immediate_propagation()
}
