import ./helm
import ./views/chart { Chart }
import ./views/controls { Controls }
import ./views/rules
import ./views/scoreboard { Scoreboard }

view Page() {
  <div class="page light"><Playing/></div>
}

view Playing() {
  <main class="game">
    <header class="masthead">
      <h1><small>"The Republic of "</small>"Rowboat"</h1>
      <p>"Three boats, one buoy, no sense of proportion."</p>
    </header>
    <Scoreboard/>
    <div class="sea">
      <Chart/>
      <p class="guidance" role="status">{helm.guidance()}</p>
    </div>
    <section class="gazette">
      <h2>"The Constitution"</h2>
      <rules.Summary/>
    </section>
    <Controls/>
  </main>
}
