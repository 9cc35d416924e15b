// The cones as the player has made them.
import ./cast { Member, first_design }
import ./cone { Cone }

pub var cones = Member.all.map(member => Cone(first_design(member)))
