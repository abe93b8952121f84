.walk { position: fixed; inset: 0; outline: none; }

canvas { display: block; width: 100%; height: 100%; touch-action: none; cursor: grab; }
canvas:active { cursor: grabbing; }

nav {
  position: absolute;
  top: 0.75rem;
  left: 0.75rem;
  display: flex;
  align-items: center;
  gap: 0.15rem;
  padding: 0.3rem;
}
nav button[aria-pressed] { background: none; color: var(--soft); }

.back { position: absolute; top: 4.5rem; left: 0.75rem; }

.find {
  display: grid;
  place-items: center;
  width: min(2.5rem, 9vw);
  height: min(2.5rem, 9vw);
  min-height: 0;
  padding: 0.2rem;
  color: var(--gold);
  font-size: 1.2rem;
}
.find :global(svg) { width: 100%; height: 100%; }
.unfound { scale: 0.75; border: 1px dashed; border-radius: 50%; color: var(--soft); }

.guide {
  position: absolute;
  inset: auto 0.75rem max(1rem, env(safe-area-inset-bottom));
  display: flex;
  align-items: center;
  gap: 0.75rem 1.5rem;
  max-width: 37rem;
  margin-inline: auto;
  padding: 0.75rem 1rem 0.75rem 1.25rem;
}
.guide div { flex: 1; min-width: 0; }
.guide h1 { margin: 0; font-size: 1.35rem; overflow-wrap: anywhere; }
.guide p { margin: 0; color: var(--soft); }

.welcome { max-width: min(29rem, 100vw - 2rem); padding: 2rem; text-align: center; }
.welcome::backdrop { background: rgb(12 10 36 / 0.25); backdrop-filter: none; }
.welcome h1 { margin-top: 0; font-size: 2rem; line-height: 1.15; text-wrap: balance; }
.welcome p { text-wrap: balance; }
.welcome ul { display: flex; justify-content: center; gap: 1rem; margin: 1.25rem 0; padding: 0; }
.welcome li { width: 6.5rem; list-style: none; color: var(--soft); font-size: 0.875rem; }
.welcome li :global(svg) {
  display: block;
  width: 1.5rem;
  height: 1.5rem;
  margin: 0 auto 0.4rem;
  color: var(--gold);
}
.welcome button { width: 100%; min-height: 2.75rem; }

@media (width < 34rem) {
  .guide { flex-direction: column; align-items: stretch; text-align: center; }
}

@media (height < 30rem) {
  .guide { bottom: 0.35rem; padding-block: 0.35rem; }
  .guide h1 { font-size: 1.05rem; }
}
