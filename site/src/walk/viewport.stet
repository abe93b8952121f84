// The canvas, which plays a visit frame by frame and hears taps, drags and the wheel.
import browser
import extra/gestures { Pointers }
import ../frames
import ../paint/camera { Camera }
import ../paint/scene { Scene }
import ./keys
import ./visiting

// A drag from the top of the screen to the bottom walks this many centimeters.
const full_drag = 900.0

const centimeters_per_wheel_pixel = 0.4

pub view Viewport(visit: visiting.visit, held_keys: keys.held) {
  var pointers = Pointers()

  fn play(canvas: HTMLCanvasElement) {
    var scene = Scene(visit.garden)
    var last_frame: F64? = none
    loop {
      seconds = await frames.next(edit last_frame)
      visit.advance(held_keys.steering(@pointers.count() > 0), seconds)
      scene.paint(canvas, visit.shot)
    }
  }

  fn camera_for(event: PointerEvent) -> Camera {
    Camera(visit.hunt.pose, event.width, event.height, visit.shot.spotlight.strength())
  }

  fn drag(event: PointerEvent) {
    motion = @pointers.move(event) else return
    visit.nudge(-motion.dx / camera_for(event).focal, motion.dy / event.height * full_drag)
  }

  fn lift(event: PointerEvent) {
    is_tap = @pointers.lift(event)
    if is_tap {
      visit.stroll_to(camera_for(event).ground_at(event.x, event.y))
    }
  }

  // A pointer that's lifted in another window is never reported.
  task let_go {
    loop {
      await Window.wait_for(["blur"])
      @pointers = Pointers()
    }
  }

  <canvas
    role="img"
    aria-label="A garden of hanging scraps"
    on.mount={await play(element)}
    on.pointerdown={if event.button == 0 { @pointers.press(event) }}
    on.pointermove={drag(event)}
    on.pointerup={lift(event)}
    on.pointercancel={@pointers.cancel(event)}
    on.wheel={if not event.ctrl { visit.nudge(0.0, -event.dy * centimeters_per_wheel_pixel) }}
  ></canvas>
}
