// The designs that are kept between visits.
import json { Json }
import ./cast { Member, first_design }
import ./design { Design }

// A cone is saved under its name, and only once it has been changed.
pub type Garage { designs: Map<Text, Design> = Map() }
pub Garage is Json

pub fn Garage.new() -> Garage { Garage {} }

pub fn Garage.design(self, member: Member) -> Design {
  @designs.get(member.name) else first_design(member)
}

pub fn Garage.keep(edit self, member: Member, design: Design) { @designs[member.name] = design }
