// A slider that a finger can scroll past. The browser's own jumps to wherever a finger lands.
import ./finger { Finger }

pub view Slider(amount: Int, on.slide: Int, ...input) {
  var finger = Finger.lifted

  // Where the finger would put the knob, while it may yet be scrolling.
  var held: Int? = none

  fn send_held() {
    if @held.take() is some(wanted) { on.slide(wanted) }
  }

  <input
    type="range"
    value={amount}
    on.input={
      @held = value
      if not @finger.may_be_scrolling() { send_held() }
    }
    on.pointerdown={(@finger, @held) = (Finger.pressed(event), none)}
    on.pointermove={@finger.follow(event)}
    on.pointercancel={@finger = :scrolling}
    on.pointerup={
      if @finger.was_nudged(event) { send_held() }
      @finger = :lifted
    }
    on.touchend={@finger = :lifted}
    on.touchcancel={@finger = :lifted}
    on.keydown={@finger = :lifted}
    ...
  />
}
