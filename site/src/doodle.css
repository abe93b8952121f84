text {
  fill: #fffaea;
  font-family: var(--font-heading);
  font-style: italic;
  font-weight: 700;
  text-anchor: middle;
  dominant-baseline: central;
  unicode-bidi: plaintext;
}
