// Fixed cones and finished runs. The generated ones are in recipes.tests.
import ../cast { Member, first_design }
import ../cone { Cone }
import ../design { Design }
import ../run { Run }
import ../shot { Shot }

pub const first_cones = Member.all.map(member => Cone(first_design(member)))

// The first cones, with one of them reshaped.
pub fn cones_with(member: Member, design: Design) -> List<Cone> {
  var cones = first_cones
  cones[Int(member)] = Cone(design)
  cones
}

// It has a tipping point right beside each of its rests on its side.
pub const thin = Design { reaches: [40; 5], height: 187, grams: 210, weight_y: 13 }

// Its center of weight is almost at its highest when it stands upright.
pub const top_heavy = Design {
  reaches: [40, 84, 40, 84, 40],
  height: 100,
  grams: 300,
  weight_y: -200,
}

// Dozy with its weight lowered, which gets it back up after the first shot.
pub const steadier_dozy = Design { ..first_design(:dozy), weight_y: 30 }

// What the result says of the first cones, when the first shot is aimed 5° back.
pub const five_back_verdicts: List<Text> = [
  "Stayed up", "Knocked down", "Still down", "Stayed up", "Stayed up", "Got back up", "Stayed up",
  "Stayed up",
]

// A run that has been played to its end.
pub fn played(shot: Shot, cones: [Cone]) -> Run {
  var run = Run(shot, cones)
  run.skip_to_end()
  run
}
