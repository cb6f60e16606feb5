// Drops the second half of a double click or tap whose first half led to a chest. Stet drops only
// a click, and for only half a second, but a board acts on the pointer's own events.
//
// `admit` is the one gate for presses. A press bubbles, so the element that was pressed hears it
// first, and DoublePressGuard last. The guard is in time to stop a click, which comes later, but a
// handler that acts on the press itself has to take it to the gate before it does. A capturing
// listener would come first, but its events aren't timed by the clock that tests can move.
import browser
import ./visits

// A double click can be set to be this slow, and a press that's a second later has to count.
const longest_gap_ms = 900.0

// How many pixels the second half may stray from the first.
const mouse_reach = 10.0
const finger_reach = 48.0

// A press can lead to a chest by a link, or by closing a cover, which is a dialog or the warning of
// damage. The chest's screen then takes the cover's place.
type Way = link | cover(Element)

fn way_at(target: Element) -> Way? {
  if target.closest("a") is not none { return :link }
  :cover(try target.closest("dialog, .alert"))
}

fn has_led_to_a_chest(way: Way) -> Bool {
  if visits.route is not :play(_) { return false }
  match way {
    :link => true
    :cover(cover) => not cover.is_connected
  }
}

data FirstHalf { way: Way, place: MouseEvent, time_ms: F64 }

// The latest press that was admitted, if it was on a way to a chest.
var first_half: FirstHalf? = none

// Whether the latest press was a second half, so that its click has to be dropped too.
var is_dropping = false

// Returns false for a second half, which it drops. A press on a board comes here again by way of
// the guard, and that changes nothing.
pub fn admit(press: PointerEvent) -> Bool {
  @is_dropping = is_second_half(press)
  if @is_dropping { press.prevent_default() } else { @first_half = as_first_half(press) }
  not @is_dropping
}

fn is_second_half(press: PointerEvent) -> Bool {
  first = @first_half else return false
  reach = if press.touch or press.pen { finger_reach } else { mouse_reach }
  press.time_stamp - first.time_ms < longest_gap_ms
    and has_led_to_a_chest(first.way)
    and (press.client_x - first.place.client_x).abs() <= reach
    and (press.client_y - first.place.client_y).abs() <= reach
}

fn as_first_half(press: PointerEvent) -> FirstHalf? {
  place = try browser.event_of(press.handle)?.as<MouseEvent>()
  FirstHalf { way: try way_at(try place.target?.as<Element>()), place, time_ms: press.time_stamp }
}

// This goes round every screen, since the two halves are on different ones.
pub view DoublePressGuard(children: view(), ...div) {
  <div
    on.mount={window.on_click(event => drop_its_click(event), capture: true)}
    on.pointerdown={_ = admit(event)}
    ...
  >
    children()
  </div>
}

fn drop_its_click(click: browser.PointerEvent) {
  // A key's click has no count.
  if not @is_dropping or click.detail == 0 { return }
  click.prevent_default()
  click.stop_propagation()
}
