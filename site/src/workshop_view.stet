// The panel in which the chosen cone is studied and changed.
import icons { Icon }
import ./bench_view { BenchView }
import ./cast { first_design }
import ./controls
import ./design { least_grams, most_grams }
import ./hills_view { Hills }
import ./play
import ./rests_view { Rests }
import ./slider_view { Slider }
import ./temper { longest_sway, sway_seconds, temper }
import ./workshop

pub view WorkshopView() {
  <section class="panel workshop" aria-label="Workshop">
    <Heading/>
    <div class="bench-frame">
      <BenchView/>
      <button disabled={play.phase == :setting_up} on.click={controls.poke(workshop.chosen)}>
        <Icon name={icons.pointer}/>"Poke"
      </button>
    </div>
    <Settings/>
    <Buttons/>
    <Hills/>
    <Rests/>
  </section>
}

view Heading() {
  live seconds = sway_seconds(workshop.cone)

  <header>
    <h2>"{workshop.chosen.title} " <span>{temper(workshop.cone).story}</span></h2>
    <p class="sway muted">
      if @seconds < longest_sway {
        "A small sway takes {@seconds.to_fixed(1)} seconds."
      } else {
        "A small sway takes over {longest_sway} seconds."
      }
    </p>
  </header>
}

view Settings() {
  live grams = workshop.cone.design.grams

  <div class="settings">
    <label class="grams">
      "Heaviness"
      <Slider
        aria-label="Heaviness"
        min={least_grams}
        max={most_grams}
        step="10"
        setting={@grams}
        subject={workshop.chosen.name}
        on.slide={workshop.preview_grams(value)}
        on.finish={workshop.finish()}
      />
      <output>"{@grams} g"</output>
    </label>
    <label>
      <input
        type="checkbox"
        role="switch"
        checked={workshop.is_mirrored}
        on.change={workshop.set_mirrored(checked)}
      />
      "Mirror"
    </label>
  </div>
}

view Buttons() {
  <div class="buttons">
    <button class="small" on.click={workshop.surprise()}>
      <Icon name={icons.dices}/>"Surprise"
    </button>
    <button
      class="small"
      disabled={workshop.cone.design == first_design(workshop.chosen)}
      on.click={workshop.reset()}
    >
      <Icon name={icons.rotate_ccw}/>"Reset"
    </button>
    <button
      class="small icon end"
      aria-label="Undo"
      data-tip="Undo"
      disabled={not workshop.history.can_undo()}
      on.click={workshop.step_back()}
    >
      <Icon name={icons.undo_2}/>
    </button>
    <button
      class="small icon"
      aria-label="Redo"
      data-tip="Redo"
      disabled={not workshop.history.can_redo()}
      on.click={workshop.step_forward()}
    >
      <Icon name={icons.redo_2}/>
    </button>
  </div>
}
