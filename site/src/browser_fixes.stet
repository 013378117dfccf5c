// What the views do about the browser's own habits.
import browser
import page
import widgets/dialog { Dialog }

// A double click is two clicks, and the second finds whatever the first has left under the pointer.
// A control for which that would do harm acts only on the first. A key or a lone tap counts as one.
pub fn is_first_click(event: PointerEvent) -> Bool { event.click_count <= 1 }

// The browser scrolls a dialog to wherever its focus starts, which may be a button at its foot.
// This one is scrolled back.
pub view DialogFromTop(id: HtmlName, on.close, children: view(), ...dialog) {
  <Dialog id={id} on.close={on.close()} on.mount={Window.scroll(id, 0, 0)} ...>children()</Dialog>
}

// A button drops the focus when it's disabled. Its group can take it instead, where one more Enter
// does nothing. The group needs tabindex="-1".
pub fn hand_focus_to_group(id: Str) { Window.focus(id) }

// This has to match the tablet's breakpoint in style.css. In a wider window, the page keeps to the
// window's height.
const phone_or_tablet = "(max-width: 1100px)"

// Call this just before a change that may alter the height of what's above this element. The page
// scrolls to make up for it, so that one more tap finds the same button.
pub action keep_under_finger(id: Text) {
  skip if running

  if not Window.matches_media(phone_or_tablet) { return }
  before = page.rect("#{id}") else return
  await next_draw()
  after = page.rect("#{id}") else return
  window.scroll_by(0, after.y - before.y)
}
