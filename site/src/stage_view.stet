// The lot, and the buttons under it.
import icons { Icon }
import ./lot_view { LotView }
import ./play
import ./sound

pub view Stage() {
  var shows_weights = false

  <section class="panel stage" aria-label="Parking lot">
    <LotView shows_weights={@shows_weights}/>
    <div class="toolbar">
      <button class="primary" on.click={play.shove_car()}>
        <Icon name={icons.car}/>
        "Shove the car"
      </button>
      <p class="muted">
        "Or drag the car" <span class="wide-only">", or use the arrow keys"</span> ". "
        "Tap a cone, pull its top or carry its base."
      </p>
      <button on.click={play.tidy_up()}>"Tidy up"</button>
      <button aria-pressed={@shows_weights} on.click={@shows_weights = not @shows_weights}>
        "X-ray"
      </button>
      <button
        class="icon"
        aria-label="Sound"
        data-tip="Sound"
        aria-pressed={not sound.is_muted}
        on.click={sound.toggle()}
      >
        <Icon name={if sound.is_muted { icons.volume_x } else { icons.volume_2 }}/>
      </button>
    </div>
  </section>
}
