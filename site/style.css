@import "stet/look";

@palette { color: #f6c15b }

:root {
  --night: #150f26;
  --dusk: #241a3b;
  --line: #f6c15b2e;
  --edge: #f6c15b66;
  --gold: #f6c15b;
  --ivory: #fdf3dc;
  --faint: #b9abc9;
  --sky: #8fe0e6;
  --rose: #ff9a94;
  --dawn: #ffb98a;
  --font-heading: "Iowan Old Style", "Palatino Linotype", Palatino, "DejaVu Serif", serif;

  /* pacing.stet waits this long for the rings. */
  --turn: 550ms;
  --sway: cubic-bezier(0.45, 0, 0.2, 1);
}

body { background: var(--night) }

/* The look's buttons, fields and dialogs take the night's colors. */
main.dark {
  --background: var(--night);
  --foreground: var(--ivory);
  --card: var(--dusk);
  --popover: var(--dusk);
  --secondary: #362a52;
  --accent: #362a52;
  --muted: #362a52;
  --muted-foreground: var(--faint);
  --border: #4d3f63;
}

h3 { color: var(--gold); font: 1.4rem var(--font-heading) }

h2, .player dt {
  color: var(--faint);
  font: 600 0.7rem/1.5 var(--font-sans);
  letter-spacing: 0.14em;
  text-transform: uppercase;
}

@media (width < 60rem) {
  h2, .player dt { font-size: 0.6rem; letter-spacing: 0.06em; white-space: nowrap }
}

/* No spoke points at the floor's top corners, so a button there covers no card. */
.corner { position: absolute; top: 0; right: 0.4rem; border: 1px solid var(--edge); border-radius: 1rem; color: var(--gold); font-size: 0.8rem }

/* A high-contrast theme leaves a pressed button its own pale colors, unless it's told not to. */
@media (forced-colors: active) {
  main.dark :is(.beat, .icon)[aria-pressed="true"] { forced-color-adjust: auto; border: 3px solid Highlight }
}

/* A ring that's new spreads out from the lamp. */
@keyframes unfold {
  from { opacity: 0; scale: 0.85 }
}

@media (prefers-reduced-motion: reduce) {
  :root { --turn: 0ms }
}
