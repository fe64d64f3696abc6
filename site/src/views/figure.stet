// The frame round each picture, and the parts that several of them use.
import ./drawing { Dot }
import ./finger { Finger }

pub view Figure(title: Str, note: Str, children: view(), ...figure) {
  <figure ...>
    <figcaption><h2>{title}</h2><span>{note}</span></figcaption>
    children()
  </figure>
}

// A picture in which pressing or dragging sends the x under the pointer, but scrolling doesn't.
pub view Scrubbed(label: Str, height: F64, on.scrub: F64, children: view()) {
  var pointer: Int? = none
  var finger = Finger.lifted

  fn follow(event: PointerEvent) {
    if @pointer != event.id { return }
    @finger.follow(event)
    if not @finger.may_be_scrolling() { on.scrub(drawing.pointer_dot(event).x) }
  }

  fn release(event: PointerEvent) {
    is_tap = @pointer == event.id and @finger is :landed(_, _)
    if is_tap { on.scrub(drawing.pointer_dot(event).x) }
    @pointer = none
  }

  <svg
    class="picture scrubbed"
    viewBox="0 0 {drawing.width} {height}"
    role="img"
    aria-label={label}
    on.pointerdown={
      if event.button != 0 { return }
      (@pointer, @finger) = (event.id, Finger.pressed(event))
      follow(event)
    }
    on.pointermove={follow(event)}
    on.pointerup={release(event)}
    on.pointercancel={@pointer = none}
  >
    children()
  </svg>
}

// Dark stretches are striped as well as pink, for readers who can't tell the colors apart.
pub view Stripes() {
  <svg class="definitions" aria-hidden="true">
    <pattern
      id="stripes"
      width="7"
      height="7"
      patternUnits="userSpaceOnUse"
      patternTransform="rotate(45)"
    >
      <rect width="7" height="7" fill="#2a1020" fill-opacity="0.85"/>
      <rect width="2" height="7" fill="#ff8fb1" fill-opacity="0.6"/>
    </pattern>
  </svg>
}

// A level dimension line, with its label under it.
pub view Span(from: F64, to: F64, y: F64, label: Str) {
  <g class="span">
    <path d="M{from} {y - 4.0}v8m0 -4H{to}m0 -4v8"/>
    <text x={(from + to) / 2.0} y={y} dy="1.25em" text-anchor="middle">{label}</text>
  </g>
}

// A lamp's body, which points `degrees` clockwise from the right.
pub view Lantern(at: Dot, degrees: F64) {
  <g class="lantern" transform="translate({at.x} {at.y}) rotate({degrees})">
    <path d="M-15 -4.5q-3 4.5 0 9l15 2.5v-14z"/>
    <path class="lens" d="M0 -7v14"/>
  </g>
}

// One entry of a picture's legend.
pub view Key(kind: Literal, label: Str) {
  <span class="key"><i class="key-{kind}"></i>{label}</span>
}
