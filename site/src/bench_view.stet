// The chosen cone, cut open and held upright on graph paper.
import ./cone { Cone, Mark }
import ./curve
import ./knobs_view { Knobs, Tracks }
import ./signs_view { CenterSign, RestSign, TippingSign }
import ./vector { Vector }
import ./workshop

const corner = Vector { x: -170.0, y: -228.0 }
const width = 340.0
const height = 352.0

fn point_of(event: PointerEvent) -> Vector {
  corner + Vector { x: event.x, y: event.y } * (width / event.width)
}

pub view BenchView() {
  live cone = workshop.cone

  <svg
    class="bench"
    viewBox="{corner.x} {corner.y} {width} {height}"
    role="group"
    aria-label="Inside {workshop.chosen.title}"
    on.pointerdown={if event.button == 0 { workshop.start_drag(event.id, point_of(event)) }}
    on.pointermove={workshop.continue_drag(event.id, point_of(event))}
    on.pointerup={workshop.lift_pointer(event.id)}
    on.pointercancel={workshop.lift_pointer(event.id)}
  >
    <Paper/>
    <g style.color={workshop.chosen.color}>
      <path class="cutaway" d={curve.path(@cone.outline.curves())}/>
      <path class="bowl" d={curve.path(@cone.outline.base)}/>
    </g>
    <Tracks/>
    for i, mark in @cone.marks key i { <Pin mark={mark} cone={@cone}/> }
    <Knobs cone={@cone}/>
    <g class="center" transform="translate({@cone.center.svg()})"><CenterSign/></g>
    <Legend/>
    <text class="hint" x={corner.x + width - 10.0} y={corner.y + 20.0}>
      "Drag the white knobs"
      <tspan x={corner.x + width - 10.0} dy="16">"and the gray weight"</tspan>
    </text>
  </svg>
}

view Paper() {
  <defs>
    <pattern id="graph" width="20" height="20" patternUnits="userSpaceOnUse">
      <path class="graph" d="M 0 20 V 0 H 20"/>
    </pattern>
  </defs>
  <rect x={corner.x} y={corner.y} width={width} height={height} fill="url(#graph)"/>
}

// The dotted line is the one that hangs straight down when the cone is balanced at this mark.
view Pin(mark: Mark, cone: Cone) {
  // A pin in a dent is longer, so that it clears the ground's line. The two kinds also stand at
  // different heights, so that neighbors don't hide each other.
  live dent = cone.lift(mark.tilt).height - (mark.position - cone.center).length()
  live length = @dent + if mark.kind == :stable { 28.0 } else { 15.0 }

  if mark.kind == :stable {
    <path class="plumb" d="M {cone.center.svg()} L {mark.position.svg()}"/>
  }
  <g
    class="pin"
    data-kind={mark.kind.name}
    transform="translate({mark.position.svg()}) rotate({(-mark.tilt).to_degrees().to_fixed(2)})"
  >
    <path d="M 0 0 V {@length}"/>
    <g transform="translate(0 {@length})">
      if mark.kind == :stable { <RestSign/> } else { <TippingSign/> }
    </g>
  </g>
}

view Legend() {
  <g class="legend" transform="translate({corner.x + 18.0} {corner.y + 20.0})">
    <g><RestSign/><text x="14">"Resting mark"</text></g>
    <g transform="translate(0 21)"><TippingSign/><text x="14">"Tipping point"</text></g>
    <g transform="translate(0 42)"><CenterSign/><text x="14">"Center of weight"</text></g>
  </g>
}
