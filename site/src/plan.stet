// The garden from above, with north at the top.
import ./rules/grounds { Grounds }
import ./rules/pose { Pose }

// Only the first `known` viewpoints are marked, so a visitor's map gives nothing away.
pub view Plan(grounds: Grounds, known: Int, visitor: Pose) {
  live stops = grounds.viewpoints[..known].map(viewpoint => viewpoint.spot)
  live route = ([grounds.gate()] + @stops).map(spot => "{spot.east},{-spot.north}").join(" ")
  live edge = grounds.radius + 40

  <svg
    class="plan"
    viewBox="{-@edge} {-@edge} {2 * @edge} {2 * @edge}"
    role="img"
    aria-label="A map of the garden"
  >
    <circle class="lawn" r={grounds.radius}/>
    for index, feature in grounds.features key index {
      <circle
        class="feature-{feature.kind.name}"
        cx={feature.spot.east}
        cy={-feature.spot.north}
        r={feature.kind.spread}
      />
    }
    <polyline points={@route}/>
    <g
      class="visitor"
      transform="translate({visitor.spot().east} {-visitor.spot().north}) rotate({visitor.facing.to_degrees().round()})"
    >
      <path d="M0 0 L-300 -560 Q0 -700 300 -560 Z"/>
      <circle r="65"/>
    </g>
    for index, spot in @stops key index {
      <g class="stop" transform="translate({spot.east} {-spot.north})">
        <circle r="150"/>
        <text y="70">
          if index == grounds.viewpoints.size - 1 { "★" } else { "{index + 1}" }
        </text>
      </g>
    }
  </svg>
}
