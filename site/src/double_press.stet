// Drops the second half of a double click or tap whose first half led to a chest. Stet drops only
// a click, and for only half a second, but a board acts on the pointer's own events.
import browser

// A double click can be set to be this slow, and a press that's a second later has to count.
const longest_gap_ms = 900.0

// How many pixels the second half may stray from the first.
const mouse_reach = 10.0
const finger_reach = 48.0

data Press { target: Element, place: MouseEvent, time_ms: F64 }

// The latest press that counted, if it was on something that can lead to a chest.
var last: Press? = none

// Whether the latest press was a second half, so that its click has to be dropped too.
var is_dropping = false

// A link leads to a chest, and so does closing a dialog or a warning, whose place it takes.
pub fn is_second_half(press: PointerEvent) -> Bool {
  first = @last else return false
  reach = if press.touch or press.pen { finger_reach } else { mouse_reach }
  press.time_stamp - first.time_ms < longest_gap_ms
    and (first.target.matches("a") or not first.target.is_connected)
    and (press.client_x - first.place.client_x).abs() <= reach
    and (press.client_y - first.place.client_y).abs() <= reach
}

// This goes round every screen, since the two halves are on different ones.
pub view DoublePressGuard(is_chest_showing: Bool, children: view()) {
  <div
    on.mount={window.on_click(event => drop_if_second(event), capture: true)}
    on.pointerdown={hear_press(event, is_chest_showing)}
  >
    children()
  </div>
}

fn hear_press(press: PointerEvent, is_chest_showing: Bool) {
  @is_dropping = is_chest_showing and is_second_half(press)
  if @is_dropping { press.prevent_default() } else { @last = as_first_half(press) }
}

fn as_first_half(press: PointerEvent) -> Press? {
  place = try browser.event_of(press.handle)?.as<MouseEvent>()
  target = try place.target?.as<Element>()?.closest("a, dialog, .alert")
  Press { target, place, time_ms: press.time_stamp }
}

fn drop_if_second(click: browser.PointerEvent) {
  // A key's click has no count.
  if not @is_dropping or click.detail == 0 { return }
  click.prevent_default()
  click.stop_propagation()
}
