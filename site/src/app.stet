import ./helm
import ./views/chart { Chart }

view Page() {
  <main class="game">
    <div class="sea">
      <Chart/>
      <p class="guidance" role="status">{helm.guidance()}</p>
    </div>
  </main>
}
