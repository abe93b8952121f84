import browser
import ./paint/confetti { Look }
import ./paint/scene { Scene, Shot }
import ./rules/garden
import ./rules/pose { Pose }
import ./rules/secret { Secret }
import ./rules/stamps { Stamp }

fn show_sample(canvas: HTMLCanvasElement) {
  clues = [Stamp.cup.drawing(), Stamp.boat.drawing(), Stamp.ring.drawing()]
  sample = garden.grow(Secret { seed: 14, clues, message: "Will you marry me?" })
  scene = Scene(sample)
  exact = Pose.at(sample.viewpoint(3))
  start = await Window.next_frame()
  loop {
    seconds = (await Window.next_frame() - start) / 1000.0
    drift = pose.ramp(seconds.cos(), 0.5, -1.0)
    looks = List.filled(4, Look { stir: drift, glow: 1.0 - drift, opacity: 1.0 })
    scene.paint(canvas, Shot {
      pose: exact.moved(exact.facing + 2.0, 700.0 * drift),
      zoom: 1.0 - drift,
      seconds,
      night: 0.2,
      looks,
    })
  }
}

view Page() {
  <canvas
    role="img"
    aria-label="A garden of hanging scraps"
    on.mount={await show_sample(element)}
  ></canvas>
}
