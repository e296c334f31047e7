// Drops a press that was meant for a button which has just gone, such as the second half of a
// double click. It finds the buttons for itself, so it covers any of them, however they go.
import browser

const grace_ms = 500.0

// Where a button is or was, and the time of the first frame without it.
type Berth { button: HTMLButtonElement, box: DOMRect, went_at: F64? = none }

// These go by label, so that a button which comes back can be pressed at once.
var berths = Map<Text, Berth>()
var was_last_press_dropped = false

// This never returns, so await it in a task.
pub fn drop_late_presses() {
  window.on_pointerdown(event => hear_press(event), capture: true)
  window.on_click(event => hear_click(event), capture: true)
  loop { survey(await Window.next_frame()) }
}

// A button can't be measured once it has gone, so that's done on each frame. Only a frame ends the
// grace, so a press that had to wait for a busy page is still dropped.
fn survey(now: F64) {
  for button in document.query_selector_all("button") {
    label = button.get_attribute("aria-label") else button.inner_text
    @berths[label] = Berth { button, box: button.get_bounding_client_rect() }
  }

  for _, edit berth in @berths {
    if berth.went_at is none and not berth.button.is_connected { berth.went_at = now }
  }

  @berths.retain((_, berth) => now < (berth.went_at else now) + grace_ms)
}

fn Berth.is_empty_at(self, x: F64, y: F64) -> Bool {
  not @button.is_connected and @box.left <= x <= @box.right and @box.top <= y <= @box.bottom
}

// Nothing else hears of such a press, so nothing takes hold of the pointer or follows its drag.
fn hear_press(event: browser.PointerEvent) {
  @was_last_press_dropped =
    @berths.any((_, berth) => berth.is_empty_at(event.client_x, event.client_y))
  if @was_last_press_dropped { drop(event) }
}

// Another button may lie beneath the one that went. A key's click has a count of 0.
fn hear_click(event: browser.PointerEvent) {
  if @was_last_press_dropped and event.detail > 0 { drop(event) }
}

fn drop(event: Event) {
  event.prevent_default()
  event.stop_propagation()
}
