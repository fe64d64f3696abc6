// A ring over a picture, which is dragged or moved by the arrow keys. It's a button and not part of
// the SVG, so that a finger anywhere else on the picture still scrolls the page.
import vectors { vec2 }
import ./drawing { Dot }

const size = 52.0

// `offset` is how far from its middle the ring was grabbed.
data Grip { pointer: Int, offset: Dot }

// `on.nudge` sends the steps to the right and up.
pub view Handle(
  at: Dot,
  height: F64,
  label: Str,
  on.grab,
  on.move: Dot,
  on.release,
  on.nudge: (Int, Int),
  children: view(),
) {
  var grip: Grip? = none

  fn grab(event: PointerEvent) {
    if event.button != 0 or @grip is not none { return }
    @grip = Grip { pointer: event.id, offset: (vec2(event.x, event.y) / event.width - 0.5) * size }
    on.grab()
  }

  fn follow(event: PointerEvent) {
    if @grip is some(grip) and grip.pointer == event.id {
      on.move(drawing.pointer_dot(event) - grip.offset)
    }
  }

  fn release(event: PointerEvent) {
    if @grip?.pointer != event.id { return }
    @grip = none
    on.release()
  }

  <div class="holder" on.pointermove={follow(event)}>
    children()
    <button
      class="plain handle"
      aria-label={label}
      aria-description="Drag, or use the arrow keys"
      style.left="{at.x / drawing.width * 100.0}%"
      style.top="{at.y / height * 100.0}%"
      style.width="{size / drawing.width * 100.0}%"
      on.pointerdown={grab(event)}
      on.pointermove={}
      on.pointerup={release(event)}
      on.pointercancel={release(event)}
      on.keydown.left.prevent={on.nudge((-1, 0))}
      on.keydown.right.prevent={on.nudge((1, 0))}
      on.keydown.up.prevent={on.nudge((0, 1))}
      on.keydown.down.prevent={on.nudge((0, -1))}
    ></button>
  </div>
}
