.tally { display: grid; grid-template-columns: auto 1fr; gap: 0.9rem 2rem; margin: 0 }
.tally > div { display: block }
dd { margin: 0; font: 1.3rem/1.3 var(--font-heading); white-space: nowrap }

.score { grid-column: 1 / -1 }
.score dd { color: var(--gold); font-size: 2.8rem; line-height: 1.1 }
.few dd { color: var(--rose) }

@media (width < 60rem) {
  .tally { grid-template-columns: repeat(3, auto); gap: 0.2rem 0.7rem }
  .score { grid-column: span 2 }
  .score dd { font-size: 1.5rem }
  dd { font-size: 0.9rem }
}
