import icons { Icon }
import ./lot_view { LotView }
import ./play

view Page() {
  <main on.keydown={play.hold_key(event)} on.keyup={play.release_key(event.key)}>
    <header>
      <h1>"Cones That Won’t Stay Down"</h1>
    </header>
    <section class="panel stage" aria-label="Parking lot">
      <LotView/>
      <div class="row toolbar">
        <button class="primary" on.click={play.shove_car()}>
          <Icon name={icons.car}/>"Shove the car"
        </button>
      </div>
    </section>
  </main>
}
