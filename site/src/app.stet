import browser
import ./paint/easel
import ./paint/water
import ./scene/snow

fn animate(canvas: HTMLCanvasElement) {
  specks = snow.scatter(1)
  loop {
    seconds = await Window.next_frame() / 1000.0
    (pen, frame) = easel.prepare(canvas) else continue
    water.paint_water(pen, frame, 0.0)
    water.paint_specks(pen, frame, frame.camera_at(20.0 * seconds.sin()), specks, seconds)
  }
}

view Page() {
  <main class="cockpit dark">
    <canvas role="img" aria-label="The water" on.mount={await animate(element)}></canvas>
  </main>
}
