@import "stet/look";

@palette { color: #f6c15b }

:root {
  --night: #150f26;
  --dusk: #241a3b;
  --line: #f6c15b2e;
  --gold: #f6c15b;
  --ivory: #fdf3dc;
  --faint: #b9abc9;
  --sky: #8fe0e6;
  --rose: #ff9a94;
  --font-heading: "Iowan Old Style", "Palatino Linotype", Palatino, "DejaVu Serif", serif;

  /* session.stet waits this long for the rings. */
  --turn: 550ms;
  --sway: cubic-bezier(0.45, 0, 0.2, 1);
}

body { background: var(--night) }

@media (prefers-reduced-motion: reduce) {
  :root { --turn: 0ms }
}
