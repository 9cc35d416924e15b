// Things to try. None of them is true of the lot as it's first laid out.
import json { Json }
import ./cast { Member }
import ./cone { Cone }
import ./lot { Lot }
import ./posture { is_down, is_upright }
import ./temper { temper }

pub table Dare  | title: Str      | task: Str {
  strike        | "Strike"        | "Have six cones down at the same moment."
  wake_up       | "Wake up, Flop" | "Leave Flop only one way to rest: upright."
  tower         | "Leaning tower" | "Make a cone whose only rest leans 30° to 60°."
  slow_but_sure | "Slow but sure" | "Make a lazy cone with only one resting mark."
  fidget        | "Fidget"        | "Give one cone six resting marks."
  nap_time      | "Nap time"      | "Get all eight cones to stay down."
}

pub Dare is Json

// The dares that one cone meets by its design.
pub fn met_by_cone(member: Member, cone: Cone) -> List<Dare> {
  rests = cone.rests()
  lean = cone.lowest_rest().abs().to_degrees().round_to(1)
  Dare.all.filter(dare => match dare {
    :wake_up => member == :flop and rests.size == 1 and is_upright(rests[0].tilt)
    :tower => rests.size == 1 and 30.0 <= lean <= 60.0
    :slow_but_sure => rests.size == 1 and temper(cone) == :lazy
    :fidget => rests.size >= 6
    :strike | :nap_time => false
  })
}

// The dares that are met by how the cones are lying at this moment.
pub fn met_in_lot(lot: Lot) -> List<Dare> {
  down = lot.poses.filter(it => is_down(it.rocking.tilt))
  var met = List<Dare>()
  if down.size >= 6 { met.push(:strike) }
  if down.count(it => it.is_still()) == lot.poses.size { met.push(:nap_time) }
  met
}
