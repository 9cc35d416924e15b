// A cone's drawing, upright with its hub at the origin. Whoever shows it turns and places it.
import ./cone { Cone }
import ./curve
import ./outline { Outline }
import ./posture { is_down }
import ./rocking { Rocking }
import ./vector { Vector }

pub type Mood = cheerful | startled | asleep

pub fn mood(rocking: Rocking) -> Mood {
  if rocking.is_at_rest and is_down(rocking.tilt) { return :asleep }
  if rocking.spin.abs() > 3.5 or is_down(rocking.tilt) { :startled } else { :cheerful }
}

// A point on the body. `across` runs from 0 on the left to 1, and `up` from 0 at the brim to 1.
fn on_body(outline: Outline, across: F64, up: F64) -> Vector {
  outline.left_side().at(1.0 - up) * (1.0 - across) + outline.right_side().at(up) * across
}

// A reflective band, which sags a little so that the body looks round.
fn band(outline: Outline, from: F64, to: F64) -> Text {
  sag = Vector { y: 7.0 }
  "M {on_body(outline, 0.0, from).svg()} Q {(on_body(outline, 0.5, from) + sag).svg()} "
    + "{on_body(outline, 1.0, from).svg()} L {on_body(outline, 1.0, to).svg()} "
    + "Q {(on_body(outline, 0.5, to) + sag).svg()} {on_body(outline, 0.0, to).svg()} Z"
}

fn shaded_side(outline: Outline) -> Text {
  corners = [(0.76, 0.0), (1.0, 0.0), (1.0, 1.0), (0.76, 1.0)]
  "M {corners.map(((across, up)) => on_body(outline, across, up).svg()).join(" L ")} Z"
}

pub view Shell(outline: Outline, color: Literal) {
  live brim = "M {outline.base[0].start.svg()} L {outline.body[0].start.svg()}"

  <path d={curve.path(outline.curves())} style.fill={color}/>
  <path class="band" d="{band(outline, 0.24, 0.56)} {band(outline, 0.7, 0.82)}"/>
  <path class="shade" d={shaded_side(outline)}/>
  <path d={curve.path(outline.base)} style.fill={color}/>
  <path class="base-shade" d={curve.path(outline.base)}/>
  <path class="shell" d={curve.path(outline.curves())}/>
  <path class="brim" d={@brim}/>
}

pub view Face(outline: Outline, mood: Mood) {
  <g class="face" data-mood={mood.name} transform="translate({on_body(outline, 0.5, 0.4).svg()})">
    match mood {
      :cheerful => {
        <path class="eyes" d="M -10 -5 v 2 M 10 -5 v 2"/>
        <path class="mouth" d="M -7 9 q 7 7 14 0"/>
      }
      :startled => {
        <path class="eyes" d="M -10 -8 v 5 M 10 -8 v 5"/>
        <ellipse cy="12" rx="4.5" ry="5.5"/>
      }
      :asleep => <path class="mouth" d="M -15 -4 q 5 6 10 0 M 5 -4 q 5 6 10 0 M -3 11 h 6"/>
    }
  </g>
}

pub view XRay(cone: Cone) {
  <path class="x-ray" d={curve.path(cone.outline.curves())}/>
  <circle
    class="hidden-weight"
    cx={cone.weight.x}
    cy={cone.weight.y}
    r={cone.design.weight_radius()}
  />
}

pub view RestingMarks(cone: Cone) {
  for i, mark in cone.rests() key i {
    <circle class="rest-dot" cx={mark.position.x} cy={mark.position.y} r="7"/>
  }
}

// A small picture of a cone that's resting at a tilt.
pub view Portrait(cone: Cone, color: Literal, tilt: F64) {
  live left = cone.outline.reach(Vector { x: -1.0 }.turned(-tilt))
  live right = cone.outline.reach(Vector { x: 1.0 }.turned(-tilt))
  live hub = Vector { x: (@left - @right) / 2.0, y: -cone.hub_height(tilt) }

  <svg viewBox="-150 -288 300 300" aria-hidden="true">
    <g transform="translate({@hub.svg()}) rotate({tilt.to_degrees().to_fixed(2)})">
      <Shell outline={cone.outline} color={color}/>
      <Face outline={cone.outline} mood={mood(Rocking { tilt, is_at_rest: true })}/>
    </g>
  </svg>
}
