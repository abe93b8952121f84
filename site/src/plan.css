.plan {
  position: absolute;
  top: var(--edge);
  right: var(--edge);
  width: clamp(5rem, 18vmin, 10rem);
  max-width: calc(var(--corner) - var(--edge));
  pointer-events: none;
}

.lawn { fill: rgb(19 16 44 / 0.88); stroke: rgb(255 255 255 / 0.2); stroke-width: 20; }
.feature-pond { fill: #4a4a94; }
.feature-tree { fill: #24504f; }
.feature-flower_bed { fill: #573458; }
.feature-lamp { fill: #a58c66; }

polyline { fill: none; stroke: var(--gold); stroke-width: 22; stroke-dasharray: 40 55; }
.stop circle { fill: var(--gold); }
.stop text { fill: #2a1a10; font-size: 200px; font-weight: 700; text-anchor: middle; }
.visitor path { fill: rgb(255 255 255 / 0.2); }
.visitor circle { fill: white; }
