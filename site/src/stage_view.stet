// The lot, and the buttons under it.
import icons { Icon }
import ./honking
import ./loose
import ./lot_view { LotView }
import ./play
import ./report_view { ReportView }
import ./setup
import ./shot_view { PuzzleGoal, ShotSettings }
import ./sound

pub view Stage() {
  var shows_weights = false

  <section class="panel stage" aria-label="Parking lot">
    <LotView shows_weights={@shows_weights}/>
    <div class="toolbar">
      if play.phase == :free_play { <FreePlayButtons/> } else { <RunButtons/> }
      <HonkButton/>
      <button aria-pressed={@shows_weights} on.click={@shows_weights = not @shows_weights}>
        "X-ray"
      </button>
      <button
        class="icon"
        aria-label="Sound"
        data-tip="Sound"
        aria-pressed={not sound.is_muted}
        on.click={sound.toggle()}
      >
        <Icon name={if sound.is_muted { icons.volume_x } else { icons.volume_2 }}/>
      </button>
    </div>
    if play.phase != :free_play {
      if setup.puzzle is some(puzzle) { <PuzzleGoal puzzle={puzzle}/> } else { <ShotSettings/> }
      <ReportView/>
    }
  </section>
}

// The browser makes no click of a tap while another finger is down. So a finger honks as it's
// lifted, and the click that may follow is prevented.
view HonkButton() {
  var was_tapped = false

  <button
    aria-keyshortcuts="H"
    data-tip="Or press H"
    on.click={honking.honk(play.lot)}
    on.pointerup={
      @was_tapped = event.touch and 0.0 <= event.x <= event.width and 0.0 <= event.y <= event.height
      if @was_tapped { honking.honk(play.lot) }
    }
    on.touchend={
      if @was_tapped { event.prevent_default() }
      @was_tapped = false
    }
  >
    <Icon name={icons.megaphone}/>"Honk"
  </button>
}

view FreePlayButtons() {
  <button class="primary" on.click={loose.shove_car()}>
    <Icon name={icons.car}/>
    "Shove the car"
  </button>
  <p class="muted">
    "Or drag the car" <span class="wide-only">", or use the arrow keys"</span> ". "
    "Tap a cone, pull its top or carry its base."
  </p>
  <button on.click={loose.tidy_up()}>"Tidy up"</button>
}

view RunButtons() {
  <button id="go" class="primary" on.click={play.go()}><Icon name={icons.play}/>"Go"</button>
  <button disabled={play.phase != :running} on.click={play.skip()}>"Skip"</button>
  <p class="hints muted">
    <span class.now={play.phase == :setting_up}>
      if setup.puzzle is none {
        "Carry things into place, aim the arrow, and pick each cone’s rest under the bench."
      } else {
        "This shot can’t be changed, but the cones can, on the bench."
      }
    </span>
    <span class.now={play.phase == :running}>"Hands off, or the run won’t count!"</span>
    <span class.now={play.phase == :after_run}>
      "Change a cone, and press Go to try the very same shot again."
    </span>
  </p>
  <button disabled={play.phase == :setting_up} on.click={play.set_up()}>"Set up again"</button>
}

pub view ModeSwitch() {
  live is_free = play.phase == :free_play

  <div class="modes segmented" role="group" aria-label="How to play">
    <button aria-pressed={@is_free} on.click={if not @is_free { play.play_freely() }}>
      "Free play"
    </button>
    <button aria-pressed={not @is_free and setup.puzzle is none} on.click={play.open_shot(none)}>
      "Set up a shot"
    </button>
  </div>
}
