.ending {
  position: absolute;
  top: 50%;
  left: 50%;
  translate: -50% -50%;
  display: grid;
  gap: 0.6rem;
  place-content: center;
  justify-items: center;
  width: 19rem;
  aspect-ratio: 1;
  border: 4px double var(--gold);
  border-radius: 50%;
  outline: none;
  background: #1b1230f5;
  box-shadow: 0 0 5rem 2rem #150f26cc;
  animation: appear calc(var(--turn) * 2) var(--sway);
}

p { margin: 0 }
.total { color: var(--gold); font: 2.1rem var(--font-heading) }
.honors { display: flex; gap: 0.4rem }
.honors:not(:has(p)) { display: none }

.won {
  width: min(19rem, 76vw, 66dvh);
  gap: min(0.5rem, 1.2vmin);
  font-size: min(1em, 3.7vmin);
  border-color: #a5431c;
  background: radial-gradient(circle, #fff6d2 30%, var(--gold));
  box-shadow: 0 0 5rem 2rem #ffb02eaa;
  color: var(--dusk);
}

/* A high-contrast theme drops a gradient, which would leave its text on the dark rings. */
@media (forced-colors: active) {
  .won { background: Canvas }
}

.won h2 { color: #8f1d4f; font: 700 1.7em/1.2 var(--font-heading); letter-spacing: 0; text-transform: none }
.won .total { color: #7a2f10; font-size: 2.2em }
.won .primary { background: var(--dusk); color: var(--gold) }
.won button:focus-visible { outline: 2px solid var(--dusk) }

.petals {
  position: absolute;
  inset: -15%;
  width: 130%;
  max-width: none;
  height: 130%;
  fill: #ffc94d;
  pointer-events: none;
  animation: bloom calc(var(--turn) * 5) ease-out;
}

.petals path:nth-child(even) { fill: #ff7fa8 }

@keyframes bloom {
  from { opacity: 0; rotate: -90deg }
}

@keyframes appear {
  from { opacity: 0; scale: 0.7 }
}
