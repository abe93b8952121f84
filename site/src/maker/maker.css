.maker { display: grid; grid-template-columns: 25rem 1fr; height: 100dvh; }

.panel {
  display: flex;
  flex-direction: column;
  gap: 0.9rem;
  padding: 1rem 1.5rem 0;
  overflow-y: auto;
}

h1 { margin-bottom: 0.25rem; font-size: 2.1rem; line-height: 1.1; }
header p { margin-top: 0; color: var(--soft); }

textarea {
  width: 100%;
  min-height: 3rem;
  max-height: 12rem;
  font: italic 1.35rem / 1.3 var(--font-heading);
  resize: none;
}

.names { display: grid; grid-template-columns: repeat(2, minmax(0, 1fr)); gap: 0.6rem; margin-top: 0.5rem; }
.panel :global(.input:has([aria-invalid="true"])) { border-color: var(--destructive); }
.names span { color: var(--soft); }

.forgetting { display: flex; align-items: center; justify-content: space-between; gap: 0.5rem; }
.forgetting small { color: var(--soft); }
.forgetting button { flex: none; }

/* Its height is fixed, or a warning that came or went would change the page's length and move the
   pad. One that's too tall reaches up into the gap above. */
.panel > footer {
  position: sticky;
  bottom: 0;
  display: flex;
  flex: none;
  align-items: flex-end;
  gap: 0.6rem;
  height: 4.25rem;
  margin-top: auto;
  padding-block: 0.5rem 1rem;
  background: var(--background);
}
.panel > footer > :not(dialog) { flex: 1; min-height: 2.75rem; }
.panel > footer > .alert { align-items: center; padding-block: 0.25rem; }

/* Whatever takes the focus is scrolled clear of the footer. */
.panel :global(section *) { scroll-margin-bottom: 5.5rem; }

:global(dialog) input { width: 100%; margin-top: 1rem; }

@media (width < 50rem) {
  .maker { grid-template-columns: minmax(0, 1fr); height: auto; }
  .panel { width: min(100%, 28rem); margin-inline: auto; padding-inline: 1rem; overflow: visible; }
}
