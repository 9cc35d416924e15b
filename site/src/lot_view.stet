// The picture of the parking lot.
import ./car_view { CarView }
import ./cast { Member }
import ./cone { Cone }
import ./cone_view { Face, Mood, RestingMarks, Shell, XRay, mood }
import ./controls
import ./ground
import ./honking
import ./horn { honk_seconds }
import ./lot { Bonk, bonk_seconds }
import ./play
import ./pose { Pose }
import ./scenery { Scenery }
import ./setup
import ./setup_view { AimArrow, Handles }
import ./vector { Vector }
import ./workshop

fn point_of(event: PointerEvent) -> Vector {
  Vector { x: event.x, y: event.y } * (ground.width / event.width)
}

pub view LotView(shows_weights: Bool) {
  live things = play.lot.back_to_front()

  <svg
    class="lot"
    viewBox="0 0 {ground.width} {ground.picture_height}"
    role={if play.phase == :setting_up { "group" } else { "img" }}
    aria-label="The parking lot"
    on.pointerdown={if event.button == 0 { controls.point(event.id, :press(point_of(event))) }}
    on.pointermove={controls.point(event.id, :move(point_of(event)))}
    on.pointerup={controls.point(event.id, :lift)}
    on.pointercancel={controls.point(event.id, :lose)}
  >
    <Scenery/>
    for member in Member.all { <Shadow member={member}/> }
    for thing in @things key thing {
      match thing {
        :car => <CarView car={play.lot.car}/>
        :cone(member) => <ParkedCone member={member} shows_weight={shows_weights}/>
      }
    }
    for bonk in play.lot.bonks { <Burst bonk={bonk}/> }
    if play.phase == :setting_up {
      <AimArrow/>
      if setup.puzzle is none { <Handles/> }
    }
    if not honking.horn.is_quiet() { <Beep/> }
  </svg>
}

view Beep() {
  live progress = 1.0 - honking.horn.beep_left / honk_seconds
  live place = ground.to_picture(play.lot.car.spot) - Vector { y: 135.0 + 25.0 * @progress }

  <text class="beep" transform="translate({@place.svg()}) rotate(-8)">"Beep!"</text>
}

view Burst(bonk: Bonk) {
  live progress = bonk.age / bonk_seconds
  live size = (0.6 + 0.5 * bonk.strength) * (0.6 + @progress)

  <g
    class="burst"
    transform="translate({(ground.to_picture(bonk.spot) - Vector { y: 70.0 }).svg()}) scale({@size})"
    opacity={1.0 - @progress * @progress}
  >
    for ray in 0..7 {
      <path d="M 0 -46 v -20" transform="rotate({ray * 360 / 7})"/>
    }
  </g>
}

view Shadow(member: Member) {
  live pose = play.lot.pose(member)
  live design = workshop.cones[Int(member)].design

  // The shadow stretches out under the body as that leans over.
  live overhang = F64(@design.height) * 0.4 * @pose.rocking.tilt.sin()
  live middle = ground.to_picture(@pose.spot)

  <ellipse
    class="shadow"
    cx={@middle.x + @overhang * 0.8}
    cy={@middle.y}
    rx={@design.brim_radius() + @overhang.abs() * 0.8}
    ry="19"
  />
  if member == workshop.chosen {
    <ellipse class="ring" cx={@middle.x} cy={@middle.y} rx={@design.brim_radius() + 26.0} ry="36"/>
  }
}

view ParkedCone(member: Member, shows_weight: Bool) {
  live cone = workshop.cones[Int(member)]
  live pose = play.drawn_lot.pose(member)
  live feeling = if honking.horn.has_startled(member) { Mood.startled } else { mood(@pose.rocking) }

  <g class="cone" data-cone={member.name} transform={placement(@cone, @pose)}>
    <Shell outline={@cone.outline} color={member.color}/>
    <Face outline={@cone.outline} mood={@feeling}/>
    if shows_weight { <XRay cone={@cone}/> }
    <RestingMarks cone={@cone}/>
  </g>
  if @feeling == :asleep {
    <g transform="translate({@pose.hub(@cone).svg()})">
      <path class="snore" d="M 14 -84 h 16 l -16 18 h 16 M 42 -118 h 22 l -22 25 h 22"/>
    </g>
  }
}

fn placement(cone: Cone, pose: Pose) -> Text {
  "translate({pose.hub(cone).svg()}) rotate({pose.rocking.tilt.to_degrees().to_fixed(2)})"
}
