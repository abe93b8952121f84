.pad {
  display: block;
  width: 100%;
  border-radius: var(--radius);
  background: radial-gradient(#453d7c 1px, transparent 1.5px) center / 20px 20px, #231e4e;
  cursor: crosshair;
  touch-action: none;
  user-select: none;
}

text {
  fill: var(--soft);
  font: italic 15px var(--font-heading);
  text-anchor: middle;
  pointer-events: none;
}
