// A click may put something else under the pointer, as Next yard does with the arrows. The rest of
// a double click is then dropped. Stet does that too, but not for the canvas, nor if the mouse
// slips so that the browser counts two single clicks.
import browser
import ./picture/point { Point, point }

const slip_in_pixels = 16.0

data Click { target: Element, place: Point }

// The last click, for as long as another would make it a double one.
var recent: Click? = none

// These listen on the way down, so they come before any control's own handler.
pub fn drop_strays(page: HTMLElement) {
  page.on_pointerdown(event => if is_stray(event) { event.stop_propagation() }, capture: true)
  page.on_click(event => hear_click(event), capture: true)
}

fn hear_click(event: browser.PointerEvent) {
  // A key that presses a button makes a click with no count, and no place.
  if event.detail == 0 { return }
  if is_stray(event) { return event.stop_propagation() }
  target = event.target?.as<Element>() else return
  remember(Click { target: target.closest("button") else target, place: place_of(event) })
}

action remember(click: Click) {
  restart if running

  @recent = click
  await sleep(500ms)
  @recent = none
}

fn is_stray(event: browser.PointerEvent) -> Bool {
  first = @recent else return false
  (place_of(event) - first.place).length() < slip_in_pixels
    and not first.target.contains(document.element_from_point(first.place.x, first.place.y))
}

fn place_of(event: browser.PointerEvent) -> Point { point(event.client_x, event.client_y) }
