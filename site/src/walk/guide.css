.guide {
  --lift: max(1rem, env(safe-area-inset-bottom));
  position: absolute;
  inset: auto 0.75rem var(--lift);
  display: flex;
  align-items: center;
  gap: 0.75rem 1.5rem;
  max-width: 37rem;
  max-height: calc(var(--below) - var(--lift));
  margin-inline: auto;
  padding: 0.75rem 1rem 0.75rem 1.25rem;
}
.guide h1 { margin: 0; font-size: 1.35rem; overflow-wrap: anywhere; }
.guide h1 span { display: block; }
.guide blockquote {
  width: fit-content;
  margin: 0;
  padding: 0;
  border: 0;
  color: var(--gold);
  font: italic 1.05rem / 1.3 var(--font-heading);
  overflow-wrap: anywhere;
}
.guide p { margin: 0; color: var(--soft); }

/* This leaves the garden, so it goes at the other end from the button that was just being tapped. */
.invitation {
  order: -1;
  max-width: 5.75rem;
  padding-block: 0.25rem;
  color: var(--soft);
  font-size: 0.75rem;
  font-weight: 400;
  line-height: 1rem;
}

@media (width < 34rem) and (aspect-ratio < 3 / 4) {
  .guide { flex-direction: column; align-items: stretch; text-align: center; }
  .guide blockquote { margin-inline: auto; }
  .invitation { align-self: center; max-width: none; margin-top: -0.25rem; }
}

@media (height < 30rem) {
  .guide { --lift: 0.35rem; padding-block: 0.35rem; }
  .guide h1 { font-size: 1.05rem; }

  /* A clue's words go beside its number, if they fit there. */
  .guide h1:has(+ blockquote) { display: inline-block; margin-right: 0.6rem; }
  .guide blockquote { display: inline-block; font-size: 0.95rem; }
}
