// A square to draw a clue on.
import ../doodle { Strokes }
import ../rules/secret { Dot, Drawing, Paper, Stroke, pad_size }

// A stroke that's still being drawn. It follows one pointer, so a resting palm adds nothing.
data Unfinished { pointer: Int, stroke: Stroke }

pub view Pad(drawing: Drawing, paper: Paper, on.stroke: Stroke) {
  var unfinished: Unfinished? = none
  live strokes = if @unfinished is some(it) {
    drawing.strokes + [it.stroke]
  } else {
    drawing.strokes
  }

  fn begin(event: PointerEvent) {
    if event.button != 0 or @unfinished is not none { return }
    @unfinished = Unfinished {
      pointer: event.id,
      stroke: Stroke { paper, dots: [dot_under(event)] },
    }
  }

  fn extend(event: PointerEvent) {
    if edit @unfinished is some(it) and it.pointer == event.id {
      it.stroke.dots.push(dot_under(event))
    }
  }

  // What was drawn before an interruption is kept too.
  fn finish(event: PointerEvent) {
    if @unfinished?.pointer != event.id { return }
    if @unfinished.take() is some(it) { on.stroke(it.stroke) }
  }

  // A pointer that's lifted in another window is never reported.
  task let_go {
    loop {
      await Window.wait_for(["blur"])
      if @unfinished.take() is some(it) { on.stroke(it.stroke) }
    }
  }

  <svg
    class="pad"
    viewBox="0 0 {pad_size} {pad_size}"
    role="img"
    aria-label="Drawing pad"
    on.pointerdown={begin(event)}
    on.pointermove={extend(event)}
    on.pointerup={finish(event)}
    on.pointercancel={finish(event)}
  >
    if @strokes.is_empty() {
      <text x="120" y="114">"Draw something that"</text>
      <text x="120" y="134">"you both remember"</text>
    }
    <Strokes strokes={@strokes}/>
  </svg>
}

fn dot_under(event: PointerEvent) -> Dot {
  Dot.nearest(event.x / event.width * F64(pad_size), event.y / event.height * F64(pad_size))
}
