// The cones as the player has made them.
import ./cast { Member, first_design }
import ./cone { Cone }

pub var cones = Member.all.map(member => Cone(first_design(member)))

// The cone that's on the bench.
pub var chosen = Member.pip
pub live cone = @cones[Int(@chosen)]

pub fn choose(member: Member) { @chosen = member }
