// The form explains a number that it didn't use. If that goes out of sight, a notice takes over.
import page
import widgets/toasts

const notice_time = 15s

// Shows the notice as soon as the field with this id, or what the selector `sign` matches, is out
// of sight. The sign has to go with the hall, since the next one has a field with the same id.
pub action watch(field: Text, sign: Text, notice: Text) {
  restart if running for field

  await next_draw()
  await page.watch_rect(sign, _ => {
    if is_in_sight("#{field}") and is_in_sight(sign) { return }
    toasts.show(notice, kind: :warning, duration: notice_time)
    forget(field)
  })
}

// For a field that has been given a newer number.
pub fn forget(field: Str) { watch.stop_for(field) }

// Whether all of it is in the window, and in the part of the form that's scrolled to.
fn is_in_sight(selector: Str) -> Bool {
  box = page.rect(selector) else return false
  form = page.rect(".groups") else return false
  (top, bottom) = (max(form.y, 0.0), min(form.y + form.height, F64(Window.size().1)))
  box.height > 0.0 and top - 1.0 <= box.y and box.y + box.height <= bottom + 1.0
}
