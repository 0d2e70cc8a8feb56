import browser
import ./paint/easel
import ./paint/porthole
import ./rules/animal { Animal }
import ./scene/scene { Scene }

fn animate(canvas: HTMLCanvasElement) {
  scene = Scene.around(Animal { span: 200, looks: u32.wrap(Random.below(1_000_000)) }, 0.0)
  loop {
    seconds = await Window.next_frame() / 1000.0
    (pen, frame) = easel.prepare(canvas) else continue
    porthole.paint_scene(pen, frame, frame.camera_at(20.0 * seconds.sin()), scene, seconds)
  }
}

view Page() {
  <main class="cockpit dark">
    <canvas role="img" aria-label="The water" on.mount={await animate(element)}></canvas>
  </main>
}
