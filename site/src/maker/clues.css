.clue, .stamps button {
  display: block;
  min-height: 0;
  padding: 0.2rem;
  aspect-ratio: 1;
  border-radius: 0.5rem;
}
.clue :global(svg), .stamps :global(svg) { display: block; width: 100%; height: 100%; }

/* Each clue's handle goes under it, so that all five fit in one row. */
.clues { display: grid; grid-template-columns: repeat(5, minmax(0, 1fr)); gap: 0.6rem; }
.clues :global(li) {
  flex-direction: column-reverse;
  align-items: stretch;
  gap: 0;
  padding: 0;
  border: 0;
  background: none;
}
.clues :global(li > button:first-child) { width: 100%; height: 1.5rem; min-height: 0; margin: 0; }

.clue { width: 100%; background: #231e4e; }
.clue[aria-pressed="true"] { box-shadow: 0 0 0 2px var(--gold); }

.tally { font-size: 0.8rem; white-space: nowrap; }
.tally:not(.danger) { color: var(--soft); }

.easel {
  display: grid;
  grid-template-columns: auto minmax(0, 1fr) auto;
  gap: 0.6rem;
  margin-block: 0.5rem;
}
.easel .empty { aspect-ratio: 1; margin: 0; }
.tools {
  display: flex;
  flex-direction: column;
  align-items: center;
  justify-content: center;
  gap: 0.75rem;
}

.swatch {
  width: 1.75rem;
  height: 1.75rem;
  min-height: 0;
  margin-inline: 0.25rem;
  border-radius: 50%;
  background: hsl(var(--hue) 70% var(--lightness));
}
.swatch[aria-pressed="true"] {
  box-shadow: 0 0 0 2px var(--background), 0 0 0 4px var(--foreground);
}

.stamps {
  display: grid;
  grid-template-columns: repeat(7, minmax(0, 1fr));
  align-items: center;
  gap: 0.4rem;
}
.stamps small { grid-column: 1 / -1; text-align: center; color: var(--soft); }
.stamps button:hover { background: #2e2860; }

/* A slightly smaller pad keeps the ready-made clues in sight on a laptop. */
@media (width >= 50rem) {
  .easel { gap: 1.25rem; }
}
