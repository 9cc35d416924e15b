// A graph of how high the chosen cone's center of weight is at each tilt. The cone behaves like a
// ball on these hills, so the graph has a ball that follows it.
import math { pi }
import ./cone { Cone }
import ./play
import ./signs_view { CenterSign, RestSign, TippingSign }
import ./vector { Vector }
import ./workshop

const left = 12.0
const width = 360.0
const top = 20.0
const floor = 78.0

data Range { lowest: F64, highest: F64 }

fn tilt_at(degrees: Int) -> F64 { F64(degrees).to_radians() }

fn range_of(cone: Cone) -> Range {
  var range = Range { lowest: cone.lift(cone.lowest_rest()).height, highest: 0.0 }
  for degrees in -180..180 {
    range.highest = max(range.highest, cone.lift(tilt_at(degrees)).height)
  }

  range
}

// Standing on its head lifts a cone so far that it would flatten everything else, so the scale is
// logarithmic. That leaves every valley and hilltop where it is.
fn place(cone: Cone, range: Range, tilt: F64) -> Vector {
  rise = ((cone.lift(tilt).height - range.lowest) / 8.0).log1p()
  full_rise = ((range.highest - range.lowest) / 8.0).log1p()
  Vector { x: left + width * (tilt + pi) / (2.0 * pi), y: floor - (floor - top) * rise / full_rise }
}

fn skyline(cone: Cone, range: Range) -> Text {
  "M " + List.filled_by(361, i => place(cone, range, tilt_at(i - 180)).svg()).join(" L ")
}

pub view Hills() {
  live cone = workshop.cone
  live range = range_of(@cone)
  live line = skyline(@cone, @range)
  live ball = place(@cone, @range, play.lot.pose(workshop.chosen).rocking.tilt)

  <svg
    class="hills"
    viewBox="0 -18 384 130"
    role="img"
    aria-label="The height of the center of weight at each tilt"
  >
    // The title leaves room for the ball on top of the highest hill.
    <text x="192" y="-2">"How high the center of weight is"</text>
    <path class="land" d="{@line} V 96 H {left} Z"/>
    <path class="skyline" d={@line}/>
    for i, mark in @cone.marks key i {
      <g
        data-hill={mark.kind.name}
        transform="translate({place(@cone, @range, mark.tilt).svg()}) scale(0.65)"
      >
        // A tipping point hangs under its hilltop, clear of a resting mark beside it and of the
        // ball.
        if mark.kind == :stable {
          <RestSign/>
        } else {
          <g transform="translate(0 17)"><TippingSign/></g>
        }
      </g>
    }
    <g class="ball" transform="translate({@ball.svg()}) translate(0 -9)"><CenterSign/></g>
    <text x="102" y="108">"90° left"</text>
    <text x="192" y="108">"upright"</text>
    <text x="282" y="108">"90° right"</text>
  </svg>
}
