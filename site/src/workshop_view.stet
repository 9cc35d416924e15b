// The panel in which the chosen cone is studied and changed.
import ./bench_view { BenchView }
import ./design { least_grams, most_grams }
import ./keys { arrow }
import ./workshop

pub view WorkshopView() {
  <section class="panel workshop" aria-label="Workshop">
    <header>
      <h2>{workshop.chosen.title}</h2>
    </header>
    <BenchView/>
    <Settings/>
  </section>
}

view Settings() {
  live grams = workshop.cone.design.grams

  <div class="settings">
    <label class="grams">
      "Heaviness"
      <input
        type="range"
        aria-label="Heaviness"
        min={least_grams}
        max={most_grams}
        step="10"
        value={@grams}
        on.input={workshop.set_grams(value)}
        on.keydown={if arrow(event.key) is not none { event.stop_propagation() }}
      />
      <output>"{@grams} g"</output>
    </label>
    <label>
      <input
        type="checkbox"
        role="switch"
        checked={workshop.is_mirrored}
        on.change={workshop.set_mirrored(checked)}
      />
      "Mirror"
    </label>
  </div>
}
