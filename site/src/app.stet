import ./views/stage { Stage }

view Page() {
  <main class="dark">
    <header class="masthead">
      <h1>"Gold in the Pan"</h1>
      <p>
        "A good detector can still fill your pan with fool’s gold. Drag the gate, then make gold rarer."
      </p>
    </header>
    <div class="bench">
      <section class="stage" aria-label="The sluice"><Stage/></section>
    </div>
  </main>
}
