.stock { display: grid; grid-template-columns: 1fr; gap: 0.3vh; margin: 0; padding-top: 1.5vh; border-top: 1px solid var(--line) }
.stock > div { display: flex; justify-content: space-between; align-items: baseline; gap: 0 }
dd { margin: 0; font: 1.1rem/1.3 var(--font-heading); white-space: nowrap }

@media (width < 60rem) {
  .stock { padding-top: 0.2rem }
  dd { font-size: min(0.8rem, 3.4vw) }
}

@media (width < 60rem) and (orientation: portrait), (width < 40rem) {
  .stock { grid-column: 1 / -1; display: flex; justify-content: space-between }
  .stock > div { display: block }
  .stock > div > dt { font-size: min(0.6rem, 2.5vw) }
}
