// The panel in which the chosen cone is studied and changed.
import ./bench_view { BenchView }
import ./workshop

pub view WorkshopView() {
  <section class="panel workshop" aria-label="Workshop">
    <header>
      <h2>{workshop.chosen.title}</h2>
    </header>
    <BenchView/>
  </section>
}
