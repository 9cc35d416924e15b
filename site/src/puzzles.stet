// Shots that can't be changed, and are won at the bench.
import json { Json }
import ./cast { Member }
import ./run { Run }
import ./shot { Aim, Place, Power, Shot }
import ./verdict { Verdict }

pub table Puzzle | title: Str {
  rise_and_shine | "Rise and shine"
  timber         | "Timber"
  trading_places | "Trading places"
}

pub Puzzle is Json

pub table goal(puzzle: Puzzle) -> List<(Member, Verdict)> {
  :rise_and_shine => [(:dozy, :got_back_up)]
  :timber         => [(:bumble, :knocked_down)]
  :trading_places => [(:pip, :knocked_down), (:flop, :got_back_up)]
}

// The verdict that the goal asks of a cone, if it names that cone.
pub fn Puzzle.wish_for(self, member: Member) -> Verdict? {
  goal(self).first_where(it => it.0 == member).map(it => it.1)
}

pub fn Puzzle.task(self) -> Text {
  wishes = goal(self).map(((member, verdict)) => "{member.title} {verdict.as_goal}")
  "{wishes.join(", and ")}."
}

pub table shot_of(puzzle: Puzzle) -> Shot {
  :rise_and_shine => staged([(:dozy, 700, 650)], Place { x: 170, y: 650 }, 0, 10)
  :timber         => staged([(:bumble, 780, 640)], Place { x: 1300, y: 850 }, 158, 9)
  :trading_places => staged([(:pip, 560, 620), (:flop, 900, 690)], Place { x: 170, y: 650 }, 0, 10)
}

// The cones that aren't in the puzzle watch from the back curb, with Flop a step ahead so that it
// has room to lie. All start as upright as they can.
fn staged(players: [(Member, Int, Int)], car: Place, aim: Aim, power: Power) -> Shot {
  var shot = Shot { ..Shot.first(), car, aim, power }
  var next_x = 210
  for i, member in Member.all {
    shot.stands[i].rest = 0
    if players.first_where(it => it.0 == member) is some((_, x, y)) {
      shot.stands[i].place = Place { x, y }
    } else {
      shot.stands[i].place = Place { x: next_x, y: if member == :flop { 260 } else { 110 } }
      next_x += 180
    }
  }

  shot
}

pub fn Puzzle.is_won_by(self, run: Run) -> Bool {
  // A finished run of the puzzle is won just when no cone has failed to do its part.
  claim if run.is_over() and run.shot == shot_of(self) {
    result == (every member: Member {
      if @wish_for(member) is some(wish) { run.verdict(member) == wish }
    })
  }

  run.is_over()
    and run.shot == shot_of(self)
    and goal(self).all(((member, verdict)) => run.verdict(member) == verdict)
}
