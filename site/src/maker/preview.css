figure { position: relative; min-width: 0; margin: 0; }
canvas { position: absolute; width: 100%; height: 100%; }

figcaption {
  position: absolute;
  inset: auto 0.75rem 1rem;
  display: flex;
  align-items: center;
  justify-content: space-between;
  gap: 0.5rem;
  max-width: 30rem;
  margin: 0 auto;
  padding: 0.6rem 0.75rem 0.6rem 1.1rem;
  color: var(--foreground);
}
strong { font: italic 1.1rem var(--font-heading); }
small { color: var(--soft); }
div { display: grid; }

@media (width < 50rem) {
  figure { order: -1; height: clamp(15rem, 55dvh, 78vw); }
  figcaption { bottom: 0.4rem; padding-block: 0.25rem; padding-right: 0.3rem; }
  strong { font-size: 0.9rem; }
}
