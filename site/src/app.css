main.damaged {
  display: grid;
  place-content: center;
  justify-items: center;
  gap: 1rem;
  min-height: 100dvh;
  padding: 1.5rem;
  background: linear-gradient(#161642, #2e2666 60%, #683c7e);
  text-align: center;
}
.damaged h1 { font-size: 2.25rem; }
.damaged > * { margin: 0; }
