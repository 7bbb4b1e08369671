main {
  display: grid;
  grid-template:
    "title  floor tools" auto
    "player floor beats" minmax(0, 1fr)
    "player words beats" 3rem
    / 15rem minmax(0, 108vh) 17rem;
  justify-content: center;
  column-gap: 1rem;
  min-height: 34rem;
  height: 100dvh;
  padding: 1rem 1.5rem;
  color: var(--ivory);
  background: radial-gradient(circle at 50% 48%, #3a1a35, var(--night) 68%);
}

h1 { color: var(--gold); font-size: 1.6rem; font-weight: 400; line-height: 1.15 }

.subtitle {
  margin: 0.3rem 0 0;
  color: var(--faint);
  font: 0.72rem var(--font-sans);
  letter-spacing: 0.16em;
  text-transform: uppercase;
}

.middle { grid-area: floor; position: relative; min-height: 0 }
.ahead { grid-area: beats; display: flex; flex-direction: column; justify-content: center }
.player { grid-area: player; display: grid; gap: 4vh; align-content: center }

.commentary {
  grid-area: words;
  align-self: center;
  margin: 0;
  font: 1rem/1.35 var(--font-heading);
  text-align: center;
  text-wrap: balance;
}

/* While a coming beat is shown, the whole floor is one button that leads back. */
.veil { position: absolute; inset: 0; display: grid; place-content: center; width: 100%; height: 100%; background: none }

.veil span {
  padding: 0.4rem 0.7rem;
  border-radius: 1rem;
  background: var(--sky);
  color: var(--night);
  font-size: 0.75rem;
  font-weight: 700;
  line-height: 1.15;
  width: 4rem;
  text-align: center;
}
