import icons { Icon }
import ./lot_view { LotView }
import ./play
import ./roster_view { Roster }
import ./workshop_view { WorkshopView }

view Page() {
  <main on.keydown={play.hold_key(event)} on.keyup={play.release_key(event.key)}>
    <header>
      <h1>"Cones That " <em>"Won’t"</em> " Stay Down"</h1>
      <p class="muted">"Knock them over. Then change what’s inside, and try again."</p>
    </header>
    <section class="panel stage" aria-label="Parking lot">
      <LotView/>
      <Toolbar/>
    </section>
    <Roster/>
    <WorkshopView/>
  </main>
}

view Toolbar() {
  <div class="toolbar">
    <button class="primary" on.click={play.shove_car()}>
      <Icon name={icons.car}/>
      "Shove the car"
    </button>
    <p class="muted">
      "Or drag the car, or use the arrow keys. Tap a cone, pull it by its top, or carry it by its base."
    </p>
  </div>
}
