import ./lot_view { LotView }

view Page() {
  <main>
    <header>
      <h1>"Cones That Won’t Stay Down"</h1>
    </header>
    <section class="panel stage" aria-label="Parking lot"><LotView/></section>
  </main>
}
