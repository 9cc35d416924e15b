// The parts of the bench's cone that can be dragged, or moved with the arrow keys.
import ./cone { Cone }
import ./design { least_reach, most_reach, spoke_direction }
import ./editing
import ./editing { Part }
import ./keys { key_direction }
import ./workshop

table label(part: Part) -> Str {
  :weight   => "Weight"
  :tip      => "Tip"
  :spoke(0) => "Left shoulder"
  :spoke(1) => "Left curve"
  :spoke(2) => "Bottom"
  :spoke(3) => "Right curve"
  else      => "Right shoulder"
}

fn millimeters(cone: Cone, part: Part) -> Int {
  match part {
    :spoke(spoke) => cone.design.reaches[spoke]
    :tip => cone.design.height
    :weight => (-cone.weight.y).round().to_int_clamped()
  }
}

fn description(cone: Cone, part: Part) -> Text {
  if part != :weight { return "{millimeters(cone, part)} mm" }
  (across, up) = (cone.weight.x, -cone.weight.y)
  "{up.abs().to_fixed(0)} mm {if up > 0.0 { "above" } else { "below" }} the brim, "
    + "{across.abs().to_fixed(0)} mm {if across < 0.0 { "left" } else { "right" }}"
}

// Shows how far each knob on the base can slide.
pub view Tracks() {
  for spoke in 0..design.spoke_count {
    way = spoke_direction(spoke)
    <path class="track" d="M {(way * F64(least_reach)).svg()} L {(way * F64(most_reach)).svg()}"/>
  }
}

pub view Knobs(cone: Cone) {
  for part in editing.parts key part {
    <circle
      class={if part == :weight { "weight" } else { "knob" }}
      class.held={workshop.drag?.part == part}
      cx={editing.position(cone, part).x}
      cy={editing.position(cone, part).y}
      r={editing.radius(cone, part)}
      tabindex="0"
      role="slider"
      aria-label={label(part)}
      aria-valuemin={-design.most_height}
      aria-valuemax={design.most_height}
      aria-valuenow={millimeters(cone, part)}
      aria-valuetext={description(cone, part)}
      on.keydown={
        way = key_direction(event.key) else return
        event.prevent_default()
        event.stop_propagation()
        workshop.nudge(part, way * if event.shift { 6.0 } else { 1.0 })
      }
    />
  }
}
