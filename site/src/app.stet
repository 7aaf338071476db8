import ./game
import ./stylus_view { StylusView }
import ./tablet_view { TabletView }

view Page() {
  <div class="school dark">
    <header class="masthead"><h1>"The Schoolboy’s Sign List"</h1></header>
    <main class="desk">
      <section class="tablet-side" aria-label="Your tablet">
        <Gauge/>
        <TabletView/>
      </section>
      <div class="bench"><StylusView/></div>
    </main>
  </div>
}

view Gauge() {
  <p class="count">"{game.space} marks, and room for {game.lesson.capacity}"</p>
}
