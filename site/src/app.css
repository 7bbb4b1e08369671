main {
  display: grid;
  grid-template:
    "title  floor tools" auto
    "player floor beats" minmax(0, 1fr)
    "player words beats" 3rem
    / 15rem minmax(0, 108vh) 17rem;
  justify-content: center;
  column-gap: 1rem;
  min-height: 34rem;
  overflow: clip;
  height: 100dvh;
  padding: 1rem 1.5rem;
  color: var(--ivory);
  background: radial-gradient(circle at 50% 48%, #3a1a35, var(--night) 68%);
}

/* The sky stays dark enough for the figures to be read. */
main.sunrise {
  background: radial-gradient(circle at 50% 48%, #e8892b, #8f3048 38%, transparent 75%), #3d2358;
  animation: daybreak calc(var(--turn) * 4);
}

@keyframes daybreak {
  from { box-shadow: inset 0 0 0 100vmax var(--night) }
  to { box-shadow: inset 0 0 0 100vmax transparent }
}

h1 { color: var(--gold); font-size: 1.6rem; font-weight: 400; line-height: 1.15 }

.subtitle {
  margin: 0.3rem 0 0;
  color: var(--faint);
  font: 0.72rem var(--font-sans);
  letter-spacing: 0.16em;
  text-transform: uppercase;
}

.middle { grid-area: floor; position: relative; min-height: 0 }
.ahead { grid-area: beats; display: flex; flex-direction: column; justify-content: center }
.player { grid-area: player; display: grid; gap: 4vh; align-content: center }
.player:has(.stock) { row-gap: 2vh }

.commentary {
  grid-area: words;
  /* A sentence that's too long for its row grows upward, and so stays in the window. */
  align-self: end;
  align-content: center;
  min-height: 100%;
  margin: 0;
  font: 1rem/1.35 var(--font-heading);
  text-align: center;
  text-wrap: balance;
}

@media (hover: none) {
  .commentary.aiming::after { content: " Tap it again to place it."; color: var(--gold) }
}

/* While a coming beat is shown, the whole floor is one button that leads back. */
.veil { position: absolute; inset: 0; display: grid; place-content: end; width: 100%; height: 100%; background: none }

.veil span {
  margin-right: 0.4rem;
  padding: 0.3rem 0.7rem;
  border-radius: 1rem;
  background: var(--sky);
  color: var(--night);
  font-size: 0.8rem;
  font-weight: 700;
}

/* A narrow or upright screen stacks everything, with the floor at its full width. */
@media (width < 60rem) and (orientation: portrait), (width < 40rem) {
  main {
    grid-template:
      "title  tools" auto
      "player player" auto
      "floor  floor" min(100vw, 58dvh)
      "words  words" 3.6rem
      "beats  beats" auto
      / minmax(0, 1fr) auto;
    align-content: start;
    gap: 0.3rem 0;
    height: auto;
    min-height: 100dvh;
    padding: 0.6rem 0.75rem;
  }

  h1 { font-size: 1.1rem }
  .subtitle { margin-top: 0.1rem; font-size: 0.6rem; letter-spacing: 0.05em }
  .player { grid-template-columns: auto auto; justify-content: space-between; gap: 0.5rem; margin: 0.4rem 0 }
  .player:has(.stock) { row-gap: 0.2rem; margin-bottom: 0 }
  .middle { margin: 0 -0.75rem }
  .commentary { align-self: center; font-size: 0.85rem }
}

/* A phone on its side keeps the three columns, and makes them slim. */
@media (40rem <= width < 60rem) and (orientation: landscape) {
  main {
    grid-template-columns: 9.5rem minmax(0, 1fr) 13.5rem;
    column-gap: 0.5rem;
    min-height: 22rem;
    padding: 0.5rem 0.75rem 0;
  }

  h1 { font-size: 1.1rem }
  .subtitle { font-size: 0.6rem; letter-spacing: 0.05em }
  .player { gap: 0.5rem }
  .player:has(.stock) { row-gap: 0.2rem }
  .commentary { font-size: 0.75rem }
}
