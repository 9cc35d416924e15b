// What's drawn over the lot while a shot is being set up.
import ./ground
import ./hand { Thing, things }
import ./keys { arrow }
import ./layout { grid }
import ./setup

fn label(thing: Thing) -> Text {
  match thing {
    :car => "Move the car"
    :cone(member) => "Move {member.title}"
  }
}

// The keyboard's way to carry things. They keep one order, or a move could lose the focus.
pub view Handles() {
  for thing in things key thing {
    spot = setup.lot.spot(thing)
    <ellipse
      class="handle"
      cx={spot.x}
      cy={ground.to_picture(spot).y}
      rx={if thing == :car { 150 } else { 110 }}
      ry={if thing == :car { 90 } else { 50 }}
      tabindex="0"
      role="slider"
      aria-label={label(thing)}
      aria-valuemin="0"
      aria-valuemax={ground.width}
      aria-valuenow={spot.x}
      aria-valuetext="{spot.x.to_fixed(0)} mm from the left, {spot.y.to_fixed(0)} mm from the back"
      on.keydown={
        way = arrow(event.key) else return
        event.prevent_default()
        setup.nudge(thing, way * if event.shift { 10.0 * grid } else { grid })
      }
    />
  }
}
