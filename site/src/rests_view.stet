// The ways in which the chosen cone can rest. Each is a button that puts it down that way, or
// in a set-up starts it that way.
import ./cone_view { Portrait }
import ./controls
import ./play
import ./posture { angle_name }
import ./setup
import ./workshop

pub view Rests() {
  live rests = workshop.cone.rests()
  live tipping_count = workshop.cone.marks.count(it => it.kind == :unstable)
  live is_picking = play.phase == :setting_up
  live start = if @is_picking { some(play.lot.pose(workshop.chosen).rocking.tilt) } else { none }
  live name = workshop.chosen.title

  fn press(tilt: F64) {
    if @is_picking {
      setup.pick_rest(workshop.chosen, tilt)
    } else {
      controls.put_down(workshop.chosen, tilt)
    }
  }

  <div class="rests">
    <h3>"{@rests.size.with_noun("resting mark")}, {@tipping_count.with_noun("tipping point")}"</h3>
    <ul>
      for i, rest in @rests key i {
        <li>
          <button
            class="plain"
            data-tip={
              if @is_picking { "Start {@name} this way" } else { "Put {@name} down this way" }
            }
            disabled={@is_picking and setup.puzzle is not none}
            aria-pressed={@start.map(it => it == rest.tilt)}
            on.click={press(rest.tilt)}
          >
            <Portrait cone={workshop.cone} color={workshop.chosen.color} tilt={rest.tilt}/>
            {angle_name(rest.tilt)}
          </button>
        </li>
      }
    </ul>
    if @is_picking and setup.puzzle is none {
      <small class="muted">"Press one to pick how {@name} starts."</small>
    }
  </div>
}
