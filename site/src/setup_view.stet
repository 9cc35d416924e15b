// What's drawn over the lot while a shot is being set up.
import ./aiming { knob_radius, tail }
import ./cast { Thing, things }
import ./ground
import ./keys { key_direction }
import ./layout { grid }
import ./setup

pub view AimArrow() {
  live arrow = setup.arrow
  live from = min(tail, @arrow.length)
  live degrees = @arrow.heading.to_degrees().to_fixed(2)

  <g transform="translate({ground.to_picture(@arrow.car).svg()}) scale(1 {ground.squash})">
    <path
      class="arrow"
      transform="rotate({@degrees})"
      d="M {@from} -14 H {@arrow.length} V -72 l 110 72 l -110 72 V 14 H {@from} Z"
    />
  </g>
  <g
    class="aim-knob"
    class.locked={setup.puzzle is not none}
    transform="translate({@arrow.knob().svg()})"
    aria-hidden="true"
  >
    <circle r={knob_radius}/>
    <text>"{@arrow.power}"</text>
  </g>
}

fn label(thing: Thing) -> Text {
  match thing {
    :car => "Move the car"
    :cone(member) => "Move {member.title}"
  }
}

// The keyboard's way to carry things. They keep one order, or a move could lose the focus.
pub view Handles() {
  for thing in things key thing {
    spot = setup.lot.spot(thing)
    <ellipse
      class="handle"
      cx={spot.x}
      cy={ground.to_picture(spot).y}
      rx={if thing == :car { 150 } else { 110 }}
      ry={if thing == :car { 90 } else { 50 }}
      tabindex="0"
      role="slider"
      aria-label={label(thing)}
      aria-valuemin="0"
      aria-valuemax={ground.width}
      aria-valuenow={spot.x}
      aria-valuetext="{spot.x.to_fixed(0)} mm from the left, {spot.y.to_fixed(0)} mm from the back"
      on.keydown={
        way = key_direction(event.key) else return
        event.prevent_default()
        setup.nudge(thing, way * if event.shift { 10.0 * grid } else { grid })
      }
    />
  }
}
