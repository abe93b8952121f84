// A clue as it was drawn, before any tearing.
import ./rules/secret { Drawing, Stroke, pad_size }

pub view Doodle(drawing: Drawing) {
  <svg viewBox="0 0 {pad_size} {pad_size}" width="100%" height="100%" aria-hidden="true">
    <Strokes strokes={drawing.strokes}/>
  </svg>
}

// All the paper goes under all the ink, as it does in the garden.
pub view Strokes(strokes: [Stroke]) {
  <g fill="none" stroke-linecap="round" stroke-linejoin="round">
    for index, stroke in strokes key index {
      <polyline
        class="paper"
        points={points_of(stroke)}
        stroke-width="20"
        stroke="hsl({stroke.paper.hue} 70% {stroke.paper.lightness}%)"
      />
    }
    for index, stroke in strokes key index {
      <polyline class="ink" points={points_of(stroke)} stroke-width="6" stroke="#fffaea"/>
    }
  </g>
}

// A polyline needs two points to show, so a lone dot is given twice.
fn points_of(stroke: Stroke) -> Text {
  points = stroke.dots.map(dot => "{dot.x},{dot.y}").join(" ")
  if stroke.dots.size == 1 { "{points} {points}" } else { points }
}
