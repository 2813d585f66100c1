// What the fingers, the pen and the mouse are doing.
import browser

// A mouse or a pen also moves while it's up. Its pressure can't be relied on to tell.
pub fn is_down(event: PointerEvent) -> Bool {
  browser.event_of(event.handle)?.as<MouseEvent>()?.buttons != 0
}
