// The keys that walk. They go by position, so WASD works on any keyboard layout.
import ../rules/hunt { Steering }

pub type Move = forward | back | left | right | turn_left | turn_right

pub table move_for(code: Str) -> Move? {
  "ArrowUp" or "KeyW"   => :forward
  "ArrowDown" or "KeyS" => :back
  "KeyA"                => :left
  "KeyD"                => :right
  "ArrowLeft"           => :turn_left
  "ArrowRight"          => :turn_right
  else                  => none
}

pub fn steering(codes: [Text], is_touching: Bool) -> Steering {
  held = codes.filter_map(code => move_for(code))
  Steering {
    forward: balance(held, :forward, :back),
    right: balance(held, :right, :left),
    turn: balance(held, :turn_right, :turn_left),
    is_held: is_touching,
  }
}

fn balance(held: [Move], plus: Move, minus: Move) -> F64 {
  (if held.has(plus) { 1.0 } else { 0.0 }) - (if held.has(minus) { 1.0 } else { 0.0 })
}
