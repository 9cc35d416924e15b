import icons { Icon }
import widgets/shortcuts
import widgets/toasts
import ./dares_view { DareList }
import ./lot_view { LotView }
import ./play
import ./roster_view { Roster }
import ./sound
import ./workshop
import ./workshop_view { WorkshopView }

type Command = undo | redo

const commands = [
  shortcuts.Command { id: Command.undo, label: "Undo", keys: "mod+z" },
  shortcuts.Command { id: Command.redo, label: "Redo", keys: "mod+shift+z" },
]

var listener = shortcuts.Listener()

fn press_key(event: KeyEvent) {
  match @listener.press(event, commands) {
    some(:undo) => workshop.step_back()
    some(:redo) => workshop.step_forward()
    none => play.hold_key(event)
  }
}

view Page() {
  <main on.keydown={press_key(event)} on.keyup={play.release_key(event.key)}>
    <header>
      <h1>"Cones That " <em>"Won’t"</em> " Stay Down"</h1>
      <p class="muted">"Knock them over. Then change what’s inside, and try again."</p>
    </header>
    <section class="panel stage" aria-label="Parking lot">
      <LotView/>
      <Toolbar/>
    </section>
    <Roster/>
    <WorkshopView/>
    <DareList/>
    <toasts.ToastList/>
  </main>
}

view Toolbar() {
  <div class="toolbar">
    <button class="primary" on.click={play.shove_car()}>
      <Icon name={icons.car}/>
      "Shove the car"
    </button>
    <p class="muted">
      "Or drag the car, or use the arrow keys. Tap a cone, pull it by its top, or carry it by its base."
    </p>
    <button
      class="icon"
      aria-label="Sound"
      title="Sound"
      aria-pressed={not sound.is_muted}
      on.click={sound.toggle()}
    >
      <Icon name={if sound.is_muted { icons.volume_x } else { icons.volume_2 }}/>
    </button>
  </div>
}
