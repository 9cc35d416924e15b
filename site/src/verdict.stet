// What became of a cone in a run.

pub table Verdict | title: Str     | as_goal: Str {
  stayed_up       | "Stayed up"    | "must stay up"
  got_back_up     | "Got back up"  | "must get back up"
  knocked_down    | "Knocked down" | "must be knocked down"
  still_down      | "Still down"   | "must still be down"
}

pub table verdict_of(began_down: Bool, was_ever_down: Bool, ends_down: Bool) -> Verdict {
  true  | _     | true  => :still_down
  false | _     | true  => :knocked_down
  _     | true  | false => :got_back_up
  _     | false | false => :stayed_up
}
