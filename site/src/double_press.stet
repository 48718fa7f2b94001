// A press that changes the screen puts something else under the pointer, so the second half of a
// double click or tap is dropped. Stet's own guard isn't enough. It lets one control be pressed
// twice, and doesn't stop a control that acts before the click.
import browser
import ./travel

// A button that changes the screen has to be one of these, unless it's in a dialog.
pub view ScreenChanger(children: view(), ...button) {
  <button data-changes-screen="" ...>children()</button>
}

const screen_changers = "[data-changes-screen], dialog button"
const double_press_ms = 500.0

// How far a second tap may stray, in pixels. The middles of two valleys' buttons are further apart.
const spot_radius = 30.0

// A press that changed the screen. Its end is unknown until the new screen is there to be seen.
data FirstPress { x: F64, y: F64, button: Element, ends_at: F64? = none }
var first: FirstPress? = none

// The pointer that made the latest press, if that press is being dropped.
var dropped: Int? = none

// A control that acts as the pointer goes down has to ask this itself. It goes by when the press
// was made, since one that a slow valley holds up is heard much later.
pub fn is_second(event: PointerEvent) -> Bool {
  press = @first else return false
  if press.ends_at is some(end) and event.time_stamp > end { return false }
  (event.client_x - press.x).hypot(event.client_y - press.y) <= spot_radius
    or press.button.contains(target(event))
}

pub fn hear_down(event: PointerEvent) {
  @dropped = if is_second(event) { event.id } else { none }
}

pub fn hear_click(event: PointerEvent) {
  // A key's click has no count, and no spot.
  if event.click_count == 0 { return }
  button = target(event)?.closest(screen_changers) else return
  guard_spot(FirstPress { x: event.client_x, y: event.client_y, button })
}

fn target(event: PointerEvent) -> Element? { browser.event_of(event.handle)?.target_element }

action guard_spot(press: FirstPress) {
  restart if running

  @first = press

  // The time that the page spends on the first press doesn't count toward the half second.
  await next_draw()
  soonest_end = window.performance.now() + double_press_ms
  loop {
    _ = await Window.next_frame()
    if not travel.is_surveying { break }
  }

  @first = FirstPress { ..press, ends_at: max(soonest_end, window.performance.now()) }
}

// These come before any control's handlers. A mousedown would move the focus, or the atlas's
// slider.
task drop_rest_of_press {
  window.on_mousedown(event => if @dropped is not none { drop(event) }, capture: true)
  window.on_pointerup(event => if @dropped == event.pointer_id { drop(event) }, capture: true)
  window.on_click(
    event => if @dropped.take() is not none and event.detail > 0 { drop(event) },
    capture: true,
  )
}

fn drop(event: Event) {
  event.prevent_default()
  event.stop_immediate_propagation()
}
