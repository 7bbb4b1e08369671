main {
  display: grid;
  grid-template: "title floor" 1fr / 16rem minmax(0, 1fr);
  height: 100dvh;
  padding: 1rem 1.5rem;
  color: var(--ivory);
  background: radial-gradient(circle at 50% 48%, #3a1a35, var(--night) 68%);
}

h1 { color: var(--gold); font-size: 1.6rem; font-weight: 400; line-height: 1.15 }

h1 small {
  display: block;
  margin-top: 0.3rem;
  color: var(--faint);
  font: 0.72rem var(--font-sans);
  letter-spacing: 0.4em;
  text-transform: uppercase;
}

.middle { grid-area: floor; position: relative; min-height: 0 }
