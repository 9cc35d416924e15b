// A button for each cone, which puts it on the bench.
import ./cast { Member }
import ./cone_view { Portrait }
import ./temper { temper }
import ./workshop

pub view Roster() {
  <div class="roster" role="group" aria-label="Choose a cone">
    for member in Member.all { <Tile member={member}/> }
  </div>
}

view Tile(member: Member) {
  live cone = workshop.cones[Int(member)]

  <button
    class="plain tile"
    aria-label={member.title}
    aria-pressed={member == workshop.chosen}
    on.click={workshop.choose(member)}
  >
    <Portrait cone={@cone} color={member.color} tilt={@cone.lowest_rest()}/>
    <b>{member.title}</b>
    <small>{temper(@cone).title}</small>
  </button>
}
