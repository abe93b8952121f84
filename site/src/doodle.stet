// A clue as it was drawn, before any tearing.
import unicode
import ./rules/lettering { width_of }
import ./rules/secret { Clue, Drawing, Paper, Stroke, pad_size, visible_part }

// A face has room for this many narrow letters.
const face_columns = 5

// A clue with only words is known by how they begin.
pub view Face(clue: Clue) {
  if clue.drawing.dot_count() > 0 or clue.is_blank() {
    <Doodle drawing={clue.drawing}/>
  } else {
    <Note text={unicode.truncate(visible_part(clue.words), face_columns)}/>
  }
}

view Note(text: Str) {
  // At this size it's about 200 steps wide, or less if it's very short.
  size = 200 * 100 / max(width_of(text, 100), 150)

  <svg viewBox="0 0 {pad_size} {pad_size}" width="100%" height="100%" aria-hidden="true">
    <polygon
      points="4,42 88,30 160,40 238,28 232,120 238,202 150,212 76,200 2,210 8,128"
      fill="hsl({Paper.rose.hue} 70% {Paper.rose.lightness}%)"
    />
    <text x="120" y="120" font-size={size}>{text}</text>
  </svg>
}

pub view Doodle(drawing: Drawing) {
  <svg viewBox="0 0 {pad_size} {pad_size}" width="100%" height="100%" aria-hidden="true">
    <Strokes strokes={drawing.strokes}/>
  </svg>
}

// All the paper goes under all the ink, as it does in the garden.
pub view Strokes(strokes: [Stroke]) {
  <g fill="none" stroke-linecap="round" stroke-linejoin="round">
    for index, stroke in strokes key index {
      <polyline
        class="paper"
        points={points_of(stroke)}
        stroke-width="20"
        stroke="hsl({stroke.paper.hue} 70% {stroke.paper.lightness}%)"
      />
    }
    for index, stroke in strokes key index {
      <polyline class="ink" points={points_of(stroke)} stroke-width="6" stroke="#fffaea"/>
    }
  </g>
}

// A polyline needs two points to show, so a lone dot is given twice.
fn points_of(stroke: Stroke) -> Text {
  points = stroke.dots.map(dot => "{dot.x},{dot.y}").join(" ")
  if stroke.dots.size == 1 { "{points} {points}" } else { points }
}
