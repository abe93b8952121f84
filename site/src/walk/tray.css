nav {
  position: absolute;
  top: var(--edge);
  left: var(--edge);
  display: flex;
  align-items: center;
  gap: 0.15rem;
  max-width: 67cqw;
  padding: calc(0.4 * var(--edge));
}
nav > :global(*) {
  flex: 0 1 auto;
  /* Eight of these fit above the guide, in one column or else in two. */
  width: min(2.5rem, 0.7 * var(--corner), max(8cqh, 0.36 * var(--corner)));
  min-width: 0;
  height: auto;
  min-height: 0;
  aspect-ratio: 1;
  padding: 0.2rem;
}
nav button[aria-pressed] { background: none; color: var(--soft); }

.back span { display: none; }

.find { display: grid; place-items: center; color: var(--gold); font-size: 1.2rem; line-height: 0; }
.find :global(svg) { width: 100%; height: 100%; }
.unfound { scale: 0.75; border: 1px dashed; border-radius: 50%; color: var(--soft); }

/* From here on, there's more room beside a picture than above it. */
@media (aspect-ratio > 12 / 13) {
  nav { flex-wrap: wrap; max-width: calc(var(--beside) - var(--edge)); }
}

@media (width > 60rem) and (aspect-ratio > 5 / 4) {
  .back { width: auto; aspect-ratio: auto; padding: 0.5rem; }
  .back span { display: inline; }
}
