// The frame round each picture, and the parts that several of them use.
import ./drawing

pub view Figure(title: Str, note: Str, children: view(), ...figure) {
  <figure ...>
    <figcaption><h2>{title}</h2><span>{note}</span></figcaption>
    children()
  </figure>
}

// A picture in which pressing or dragging sends the x under the pointer.
pub view Scrubbed(label: Str, height: F64, on.scrub: F64, children: view()) {
  var pointer: Int? = none

  <svg
    class="picture scrubbed"
    viewBox="0 0 {drawing.width} {height}"
    role="img"
    aria-label={label}
    on.pointerdown={
      if event.button != 0 { return }
      @pointer = event.id
      on.scrub(drawing.pointer_dot(event).x)
    }
    on.pointermove={if @pointer == event.id { on.scrub(drawing.pointer_dot(event).x) }}
    on.pointerup={@pointer = none}
    on.pointercancel={@pointer = none}
  >
    children()
  </svg>
}

// Dark stretches are striped as well as pink, for readers who can't tell the colors apart.
pub view Stripes() {
  <svg class="definitions" aria-hidden="true">
    <pattern
      id="stripes"
      width="7"
      height="7"
      patternUnits="userSpaceOnUse"
      patternTransform="rotate(45)"
    >
      <rect width="7" height="7" fill="#ff8fb1" fill-opacity="0.12"/>
      <rect width="2" height="7" fill="#ff8fb1" fill-opacity="0.5"/>
    </pattern>
  </svg>
}
