.scroller { position: relative; display: flex; flex: 1; align-self: stretch; min-width: 0; min-height: 0; }

.frame {
  --top: 0rem;
  --bottom: 0rem;
  flex: 1;
  min-width: 0;
  overflow-y: auto;
  mask-image: linear-gradient(transparent, black var(--top), black calc(100% - var(--bottom)), transparent);
}
.fades-above { --top: 1rem; }
.fades-below { --bottom: 1.5rem; }

/* This isn't a button, since it may be just where "Lead me there" was being tapped. */
.more {
  position: absolute;
  inset: auto 0 -0.3rem;
  display: flex;
  align-items: center;
  gap: 0.15rem;
  width: fit-content;
  margin-inline: auto;
  padding-inline: 0.5rem 0.3rem;
  border-radius: 1rem;
  background: var(--accent);
  color: var(--gold);
  font-size: 0.7rem;
  line-height: 1rem;
  white-space: nowrap;
  pointer-events: none;
}
.more :global(svg) { width: 0.85rem; height: 0.85rem; }
