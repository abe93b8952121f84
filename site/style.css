@import "stet/look";

@palette { color: #8f7bea }

/* The garden is always at dusk, so the page is always dark. */
main.dark {
  --gold: #ffd08a;
  --soft: #c9c0e4;
  --background: #15122e;
  --foreground: #fff6e8;
  --card: #1e1a40;
  --popover: #1e1a40;
  --secondary: #322b63;
  --accent: #3d3577;
  --muted: #322b63;
  --muted-foreground: var(--soft);
  --destructive: #ffa8a0;
  --border: #37315f;
  --primary: var(--gold);
  --primary-hover: #ffdfad;
  --primary-text: var(--gold);
  --primary-foreground: #2a1a10;
  --ring: var(--gold);
  --radius: 0.75rem;
  --font-heading: Georgia, "Times New Roman", serif;
  background: var(--background);
  color: var(--foreground);
}

h1 { font-style: italic; font-weight: 400; letter-spacing: 0; }

.eyebrow {
  color: var(--gold);
  font-size: 0.75rem;
  letter-spacing: 0.16em;
  text-transform: uppercase;
}

.glass {
  border: 1px solid rgb(255 255 255 / 0.12);
  border-radius: 1rem;
  background: rgb(19 16 44 / 0.88);
}

/* A stage is a canvas with panels over it. They have to keep to the margins that the camera leaves
   beside, above and below a picture's ink, so these figures follow paint/camera.stet. */
.stage { container-type: size; }
.stage > * {
  --focal: min(93cqh, 104cqw);
  --beside: calc(50cqw - 0.42 * var(--focal));
  --above: calc(33cqh - 0.28 * var(--focal));
  --below: calc(67cqh - 0.46 * var(--focal));
  --corner: max(var(--beside), var(--above));
  --edge: min(0.75rem, 0.1 * var(--corner));
}

.heading {
  display: flex;
  align-items: baseline;
  justify-content: space-between;
  margin-bottom: 0.5rem;
}
.heading small:not(.danger) { color: var(--soft); }
