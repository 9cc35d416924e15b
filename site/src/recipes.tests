// Generated cones of the sorts that players make. A generated Design alone has five unrelated
// spokes, and hardly ever comes near a tie.
import ./cast { things }
import ./cone { Cone }
import ./design { Design, least_grams, most_grams }
import ./editing { surprise }
import ./shot { Place, Power, Shot, aim_of }

pub type Base = uneven | mirrored | round

// At a brink, the least change to the weight adds or removes marks. That's where dips are narrow
// and heights are almost level.
pub type Weighting = as_given | before_brink | past_brink

pub data Recipe { design: Design, base: Base, is_centered: Bool, weighting: Weighting }

pub fn Recipe.cone(self) -> Cone {
  var design = @design
  (shoulder, side, bottom) = (design.reaches[0], design.reaches[1], design.reaches[2])
  if @base == :mirrored { design.reaches = [shoulder, side, bottom, side, shoulder] }
  if @base == :round { design.reaches = [shoulder; 5] }
  if @is_centered { design.weight_x = 0 }
  if @weighting == :as_given { return Cone(design) }

  // Sliding the weight finds a brink, and changing its grams gets nearer still.
  slid = brink(design, [Design { ..design, weight_y: 84 }, Design { ..design, weight_y: -100 }])
    else (design, design)
  near = slid.0
  (before, past) = brink(near, [
    Design { ..near, grams: least_grams },
    Design { ..near, grams: most_grams },
  ]) else slid
  Cone(if @weighting == :before_brink { before } else { past })
}

// A generated shot and its designs. Places are drawn from one corner, so that things often
// crowd each other and the edges.
pub data Crowd {
  places: [(u8, u8); 9],
  rests: [i8?; 8],
  aim: u8,
  power: Power,
  designs: [Design; 8],
}

pub fn Crowd.shot(self) -> Shot {
  var shot = Shot { ..Shot.first(), aim: aim_of(Int(@aim) * 3), power: @power }
  for i, thing in things {
    shot.place(thing) = Place { x: Int(@places[i].0) * 2, y: Int(@places[i].1) * 2 }
  }

  for i, rest in @rests { shot.stands[i].rest = rest.map(it => Int(it) * 11) }

  shot
}

// Two cones of every sort, for a test in Chromium, which is too slow to run for each generated one.
pub fn assortment() -> List<Cone> {
  var cones = List<Cone>()
  for base in Base.all {
    for weighting in Weighting.all {
      for is_centered in [false, true, false, true] {
        design = surprise(cones.size, false)
        cones.push(Recipe { design, base, is_centered, weighting }.cone())
      }
    }
  }

  cones
}

fn mark_count(design: Design) -> Int { Cone(design).marks.size }

// Two neighbors with different numbers of marks, on the way from `start` to one of the goals.
fn brink(start: Design, goals: [Design]) -> (Design, Design)? {
  count = mark_count(start)
  var before = start, past = try goals.first_where(it => mark_count(it) != count)
  while (before.weight_y - past.weight_y).abs() + (before.grams - past.grams).abs() > 1 {
    middle = Design {
      ..start,
      weight_y: (before.weight_y + past.weight_y) / 2,
      grams: (before.grams + past.grams) / 2,
    }

    if mark_count(middle) == count { before = middle } else { past = middle }
  }

  (before, past)
}

test "a round base has a brink where its center of weight passes the hub" {
  weighting = each(Weighting.before_brink, Weighting.past_brink)
  recipe = Recipe { design: Design { weight_y: -20 }, base: :round, is_centered: true, weighting }
  expect recipe.cone().center.length() < 0.2
}
