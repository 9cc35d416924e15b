// The things in the lot, and how each cone begins.
import ./design { Design }
import ./vector { Vector }

pub table Member | title: Str | color: Literal | x: F64 | y: F64 {
  pip            | "Pip"      | "#ff6b1a"      | 500.0  | 685.0
  dozy           | "Dozy"     | "#b58cff"      | 680.0  | 515.0
  flop           | "Flop"     | "#ff7fb0"      | 560.0  | 970.0
  tilly          | "Tilly"    | "#3fc1f0"      | 1270.0 | 240.0
  dot            | "Dot"      | "#ffc82e"      | 840.0  | 680.0
  stretch        | "Stretch"  | "#ff8a1f"      | 1000.0 | 520.0
  bumble         | "Bumble"   | "#9ad93a"      | 1170.0 | 685.0
  brick          | "Brick"    | "#f0483e"      | 440.0  | 190.0
}

pub type Thing = car | cone(Member)
pub const things = Member.all.map(member => Thing.cone(member)) + [Thing.car]

pub fn Member.parking_spot(self) -> Vector { Vector { x: @x, y: @y } }

pub table first_design(member: Member) -> Design {
  :pip     => Design {}
  :dozy    => Design { height: 165, grams: 220, weight_y: 9 }
  :flop    => Design { reaches: [54, 54, 54, 54, 54], grams: 120, weight_y: -55 }
  :tilly   => Design { height: 160, grams: 260, weight_x: 11, weight_y: 37 }
  :dot     => Design { reaches: [48, 48, 48, 48, 48], height: 115, weight_y: 29 }
  :stretch => Design { reaches: [54, 54, 54, 54, 54], height: 200, grams: 240, weight_y: 33 }
  :bumble  => Design { reaches: [72, 71, 70, 71, 72], height: 135, grams: 280, weight_y: 48 }
  :brick   => Design { reaches: [66, 66, 44, 66, 66], height: 140, grams: 140, weight_y: 10 }
}
