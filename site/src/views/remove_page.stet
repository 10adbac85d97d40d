// The button that removes a page of the manuscript. It doesn't ask first, so the rest of a double
// click or tap on it mustn't reach whatever has moved under the pointer.
import icons { Icon }
import ../writing

pub view RemovePage(at: Size, guard: double_press_guard) {
  live pages = writing.manuscript.pages.size

  fn remove(click: PointerEvent) {
    guard.watch_after(click)
    writing.remove_page(at)
    Window.focus("plan-{min(at, @pages - 1)}")
  }

  // The key makes each of these a new control once a page has gone, and Stet drops the rest of a
  // double click or tap that lands on another control.
  <button
    key={@pages}
    class="ghost small"
    aria-label="Remove page {at + 1}"
    disabled={@pages == 1}
    on.click={remove(event)}
  >
    <Icon name={icons.trash_2}/>"Remove"
  </button>
}

// Stops the second press from moving the focus or selecting text. It has to hear every press.
pub helper double_press_guard() {
  var watched: PointerEvent? = none

  pub fn watch_after(click: PointerEvent) { @watched = click }

  pub fn hear(press: PointerEvent) {
    first = @watched else return
    if is_double(first, press) { press.prevent_default() } else { @watched = none }
  }
}

// Not every browser counts taps, so this also goes by milliseconds and pixels.
fn is_double(first: PointerEvent, second: PointerEvent) -> Bool {
  if second.click_count > 1 { return true }
  second.time_stamp - first.time_stamp < 500.0
    and (second.client_x - first.client_x).abs() < 30.0
    and (second.client_y - first.client_y).abs() < 30.0
}
