// The keys that walk. They go by position, so WASD works on any keyboard layout.
import ../rules/hunt { Steering }

type Move = forward | back | left | right | turn_left | turn_right

table move_for(code: Str) -> Move? {
  "ArrowUp" or "KeyW"   => :forward
  "ArrowDown" or "KeyS" => :back
  "KeyA"                => :left
  "KeyD"                => :right
  "ArrowLeft"           => :turn_left
  "ArrowRight"          => :turn_right
  else                  => none
}

pub helper held() {
  var codes = List<Text>()

  pub fn press(event: KeyEvent) {
    if move_for(event.code) is none or event.ctrl or event.meta or event.alt { return }
    event.prevent_default()
    if not @codes.has(event.code) { @codes.push(event.code) }
  }

  // A Mac doesn't report keys that are let go while Command is down.
  pub fn release(event: KeyEvent) {
    @codes.retain(code => code != event.code and event.key != "Meta")
  }

  pub fn steering(is_touching: Bool) -> Steering {
    moves = @codes.filter_map(code => move_for(code))
    Steering {
      forward: balance(moves, :forward, :back),
      right: balance(moves, :right, :left),
      turn: balance(moves, :turn_right, :turn_left),
      is_held: is_touching,
    }
  }

  // A key that's let go in another window is never reported.
  task let_go {
    loop {
      await Window.wait_for(["blur"])
      @codes.clear()
    }
  }
}

fn balance(moves: [Move], plus: Move, minus: Move) -> F64 {
  (if moves.has(plus) { 1.0 } else { 0.0 }) - (if moves.has(minus) { 1.0 } else { 0.0 })
}
