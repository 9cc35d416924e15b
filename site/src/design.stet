// What the player chooses about a cone. Lengths are in millimeters, and are measured from the
// cone's hub, which is the middle of the line where its base meets its body.
import json { Json }
import math { pi }
import ./vector { Vector }

pub const least_reach = 40
pub const most_reach = 84
pub const least_height = 100
pub const most_height = 200
pub const least_grams = 20
pub const most_grams = 300

pub type Reach = Int where least_reach <= it <= most_reach
pub type Height = Int where least_height <= it <= most_height
pub type Grams = Int where least_grams <= it <= most_grams
pub type Offset = Int where -most_height <= it <= most_height

// The base is stretched over five spokes, which fan out from the hub.
pub const spoke_count = 5
pub const spoke_gap = pi / 4.0
pub type Spoke = Int where 0 <= it < spoke_count

pub data Design {
  // How far each spoke reaches, from the left shoulder round to the right one.
  reaches: [Reach; spoke_count] = [60; spoke_count],
  height: Height = 150,
  grams: Grams = 200,
  // Where the player put the weight. If a wall is in the way, the weight sits as near as it can.
  weight_x: Offset = 0,
  weight_y: Offset = 40,
}

pub Design is Json
pub Design is Ordered

pub fn spoke_direction(spoke: Spoke) -> Vector { Vector.down(F64(spoke - 2) * spoke_gap) }

pub fn Design.spoke_end(self, spoke: Spoke) -> Vector {
  spoke_direction(spoke) * F64(@reaches[spoke])
}

pub fn Design.mirrored(self) -> Design {
  reaches = [@reaches[4], @reaches[3], @reaches[2], @reaches[1], @reaches[0]]
  Design { ..self, reaches, weight_x: -@weight_x }
}

pub fn Design.tip(self) -> Vector { Vector { y: -F64(@height) } }

pub fn Design.brim_radius(self) -> F64 { F64(@reaches[0] + @reaches[spoke_count - 1]) / 2.0 }

pub fn Design.weight_radius(self) -> F64 { 2.7 * F64(@grams).cbrt() }
