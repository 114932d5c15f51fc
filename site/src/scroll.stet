// Every new firing starts at the top of the page.
import browser

import ./address

pub fn to_top() { window.scroll_to(0, 0) }

// Back, Forward and a reload start a new firing, but Stet restores the scroll that the kiln was
// left at, and keeps trying while the page is too short for it. So give it room to finish, and undo
// that before the next frame is painted.
task undo_restored_scroll {
  restart on address.visit

  style = document.document_element.style
  style.set_property("min-height", "10000vh")
  _ = await Window.next_frame()
  _ = style.remove_property("min-height")
  to_top()
}
