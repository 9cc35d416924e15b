// A slider that a swipe can start on, and scroll the page without setting it. The browser's own
// takes a value as soon as a finger lands, so that's held back until the finger taps or slides.
import ./keys { keep_arrows }
import ./vector { Vector }

// By this many pixels, a browser has decided whether a finger is scrolling.
const deciding_distance = 16.0

// A finger that isn't heeded can go on moving the browser's slider until it's lifted.
type Finger = heeded | undecided(start: Vector, wish: Int?) | unheeded

fn point_of(event: PointerEvent) -> Vector { Vector { x: event.client_x, y: event.client_y } }

// `on.slide` hears each new value, and `on.finish` the end of the gesture or the key that set it.
// `subject` names whose setting it is. If that changes, a finger that's already down isn't heeded.
pub view Slider(setting: Int, subject: Str = "", on.slide: Int, on.finish, ...input) {
  var finger: Finger? = none

  task drop_finger {
    restart on subject

    if @finger is not none { @finger = :unheeded }
  }

  fn hear(wish: Int) {
    match @finger {
      none | some(:heeded) => on.slide(wish)
      some(:undecided(start, _)) => @finger = :undecided(start, wish)
      some(:unheeded) => {}
    }
  }

  fn heed() {
    if @finger is not some(:undecided(_, wish)) { return }
    @finger = :heeded
    if wish is some(held_back) { on.slide(held_back) }
  }

  fn follow(point: Vector) {
    some(:undecided(start, _)) = @finger else return
    way = point - start
    if way.x.abs() > max(way.y.abs(), deciding_distance) { heed() }
  }

  // The moves are heard out here, or the field would capture a mouse from its own thumb.
  <span on.pointermove={follow(point_of(event))}>
    <input
      type="range"
      value={setting}
      on.input={hear(value)}
      on.change={on.finish()}
      on.keydown={
        @finger = none
        keep_arrows(event)
      }
      on.pointerdown={
        @finger = if event.touch or event.pen { :undecided(point_of(event), none) } else { none }
      }
      on.pointerup={
        heed()
        if @finger == :heeded { on.finish() }
        @finger = none
      }
      on.pointercancel={@finger = :unheeded}
      // A finger that lands while another is scrolling has no pointer events.
      on.touchstart={if @finger is none { @finger = :unheeded }}
      on.touchend={@finger = none}
      on.touchcancel={@finger = none}
      ...
    />
  </span>
}
