import widgets/shortcuts
import widgets/toasts
import widgets/tooltips
import ./controls
import ./honking
import ./play
import ./roster_view { Roster }
import ./stage_view { ModeSwitch, Stage }
import ./stars_view { DareList, PuzzleList }
import ./steering
import ./workshop
import ./workshop_view { WorkshopView }

type Command = undo | redo | honk

const commands = [
  shortcuts.Command { id: Command.undo, label: "Undo", keys: "mod+z" },
  shortcuts.Command { id: Command.redo, label: "Redo", keys: "mod+shift+z" },
  shortcuts.Command { id: Command.honk, label: "Honk", keys: "h" },
  shortcuts.Command { id: Command.honk, label: "Honk", keys: "shift+h" },
]

var listener = shortcuts.Listener()

fn press_key(event: KeyEvent) {
  match @listener.press(event, commands) {
    some(:undo) => workshop.step_back()
    some(:redo) => workshop.step_forward()
    some(:honk) => if not event.repeat { honking.honk(play.lot) }
    none => controls.hold_key(event)
  }
}

view Page() {
  <main on.keydown={press_key(event)} on.keyup={steering.release(event.key)}>
    <header id="top">
      <h1>"Cones That " <em>"Won’t"</em> " Stay Down"</h1>
      <ModeSwitch/>
      <p class="muted">"Knock them over. Then change what’s inside, and try again."</p>
    </header>
    <Stage/>
    <Roster/>
    <WorkshopView/>
    <PuzzleList/>
    <DareList/>
    <footer class="muted">
      <b>"Why do they get up? "</b>
      "A cone is pulled whichever way lowers its center of weight. It can rest only where a small tilt "
      "either way would lift that center, and that’s where it gets a green mark. Between each green "
      "mark and the next there’s one red tipping point, just as there’s a hill between two valleys."
    </footer>
    <toasts.ToastList/>
    <tooltips.Tooltips/>
  </main>
}
