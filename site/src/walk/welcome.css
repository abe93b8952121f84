.welcome { max-width: min(29rem, 100vw - 2rem); padding: 2rem; text-align: center; }
.welcome::backdrop { background: rgb(12 10 36 / 0.25); backdrop-filter: none; }
.welcome h1 { margin-top: 0; font-size: 2rem; line-height: 1.15; text-wrap: balance; }
.welcome p { text-wrap: balance; }
.welcome ul { display: flex; justify-content: center; gap: 1rem; margin: 1.25rem 0; padding: 0; }
.welcome li { width: 6.5rem; list-style: none; color: var(--soft); font-size: 0.875rem; }
.welcome li :global(svg) {
  display: block;
  width: 1.5rem;
  height: 1.5rem;
  margin: 0 auto 0.4rem;
  color: var(--gold);
}
.choices { display: flex; gap: 0.6rem; }
.choices button { flex: 1; min-height: 2.75rem; }

.welcome .greeting { overflow-wrap: anywhere; }
.welcome .greeting.long { font-size: 1.35rem; }
.greeting span { display: inline-block; }
.greeting bdi { white-space: pre-wrap; }

/* If the welcome has to scroll, its focused button mustn't take the names out of sight. */
.welcome:has(.greeting) .choices {
  position: sticky;
  bottom: 0;
  background: var(--popover);
  box-shadow: 0 0.75rem 0 1.25rem var(--popover);
}

@media (height < 30rem) {
  .welcome:has(.greeting) { padding: 1rem; }
  .welcome:has(.greeting) :is(p, h1, ul) { margin-block: 0 0.5rem; }
  .welcome:has(.greeting) ul { flex-wrap: wrap; gap: 0 1rem; margin-bottom: 0.75rem; }
  .welcome:has(.greeting) li { width: auto; }
  .welcome:has(.greeting) li :global(svg) { float: left; height: 1.1rem; margin: 0 0.2rem 0 0; }
  .welcome .greeting { font-size: 1.6rem; }
  .welcome .greeting.long { font-size: 1.1rem; }
}
