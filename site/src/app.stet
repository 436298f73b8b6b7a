import browser
import ./paint/ink
import ./paint/scene
import ./rules/game { Game }

fn animate(canvas: HTMLCanvasElement) {
  sea = Game(1).sea
  loop {
    now = await Window.next_frame()
    if ink.fitted_pen(canvas) is some(pen) { scene.paint(pen, sea, now / 1000.0) }
  }
}

view Page() {
  <main>
    <canvas id="chart" role="img" aria-label="The chart" on.mount={await animate(element)}></canvas>
  </main>
}
