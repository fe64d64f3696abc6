// Tells a finger that slides a control sideways from one that scrolls the page. A pen counts as a
// finger, since it scrolls too.

// In pixels. A browser may take a finger over to scroll until it has gone this far.
const undecided_within = 16.0
const tremble = 3.0

// A finger is `landed` until it shows which way it's going.
pub type Finger = lifted | landed(x: F64, y: F64) | sliding | scrolling

pub fn Finger.pressed(event: PointerEvent) -> Finger {
  if event.touch or event.pen { :landed(event.client_x, event.client_y) } else { :lifted }
}

pub fn Finger.follow(edit self, event: PointerEvent) {
  if @has_gone_sideways(event, undecided_within) { self = :sliding }
}

// Whether a finger that's being lifted made a slide that was too short to tell until now.
pub fn Finger.was_nudged(self, event: PointerEvent) -> Bool { @has_gone_sideways(event, tremble) }

fn Finger.has_gone_sideways(self, event: PointerEvent, least: F64) -> Bool {
  :landed(x, y) = self else return false
  (event.client_x - x).abs() > max(least, 1.5 * (event.client_y - y).abs())
}

pub fn Finger.may_be_scrolling(self) -> Bool { self is :landed(_, _) | :scrolling }
