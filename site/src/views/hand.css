.hand { display: grid; gap: 1rem }
.spent { opacity: 0.4 }
h2 { margin-bottom: 0.5rem }
ol { display: flex; gap: 0.3rem; min-height: var(--card-size); margin: 0; padding: 0; list-style: none }

.current { --card-size: clamp(4rem, 16vh, 9rem) }
.next { --card-size: clamp(2.5rem, 7vh, 3.8rem) }

.drawn {
  width: fit-content;
  filter: drop-shadow(0 0 1.2rem #f6c15b55);
  animation: turn-over var(--turn) var(--sway);
}

.vacant { width: var(--card-size); aspect-ratio: 1; border: 1px dashed var(--faint); border-radius: 50% }

@keyframes turn-over {
  from { scale: 0 1 }
}

@media (width < 60rem) {
  .hand { gap: 0.4rem }
  h2 { margin-bottom: 0.2rem }
  .current { --card-size: 3.8rem }
  .next { --card-size: clamp(1.4rem, 8vw, 2.6rem) }
}

@media (width < 60rem) and (orientation: portrait), (width < 40rem) {
  .hand { display: flex }
  ol { gap: 0.1rem; margin-top: 1rem }

  /* The coming cards shrink to make room for wide figures beside them. */
  .hand, .next, li { min-width: 0 }
}

/* In a low window, Until dawn's figures need the room below. */
@media (height < 46rem) and (width >= 40rem) and (orientation: landscape) {
  .compact { display: flex }
  .compact, .compact .next, .compact li { min-width: 0 }
}
