.beats { display: flex; flex-direction: column; min-height: 0; --card-size: 2.3rem }
ol { margin: 0.4rem 0 0; padding: 0; overflow-y: auto; list-style: none }
p { margin: 0.6rem 0 0; color: var(--faint); font-size: 0.8rem }
li + li { border-top: 1px solid var(--line) }

.beat {
  display: grid;
  grid-template-columns: auto minmax(0, 1fr) auto;
  gap: 0.6rem;
  align-items: center;
  width: 100%;
  min-height: clamp(2.9rem, 7.4vh, 3.8rem);
  padding: 0.25rem 0.5rem;
}

.beat:hover:enabled { background: #fdf3dc10 }
.beat[aria-pressed="true"] { background: #8fe0e618; box-shadow: inset 0 0 0 1px var(--sky) }
.beat:focus-visible { outline-offset: -2px }

.count {
  display: grid;
  place-items: center;
  width: 1.6rem;
  height: 1.6rem;
  border: 1px solid var(--edge);
  border-radius: 50%;
  color: var(--faint);
  font-size: 0.85rem;
  font-weight: 700;
}

.clears .count { background: var(--gold); color: var(--night) }
.late { opacity: 0.5 }

/* These can't be chosen while the closing beats play, but they're still worth reading. */
.beat:has(.closing) { opacity: 1 }

.lines { display: grid; gap: 0.15rem }
.beat:not(.clears, .late) .lines::before { content: "no run"; color: var(--faint); font-size: 0.8rem; font-style: italic }
.line { display: flex; min-width: 0 }

.outcome { display: grid; line-height: 1.25; text-align: right; white-space: nowrap }
strong { color: var(--gold) }
small { color: var(--faint); font-size: 0.75rem }
.closing { color: var(--dawn); font-size: 0.65rem; line-height: 1.1 }
.last { color: var(--rose); font-weight: 700 }

@media (height < 32rem) {
  .beats { --card-size: 1.6rem }
  .beat { min-height: 2.5rem; padding-block: 0 }
  .outcome:has(.closing) { line-height: 1 }
  p { display: none }
}

/* Under the floor, the beats run from left to right, and a run's cards overlap downward. */
@media (width < 60rem) and (orientation: portrait), (width < 40rem) {
  .beats { --card-size: 1.5rem }
  ol { display: grid; grid-template-columns: repeat(7, minmax(0, 1fr)) }
  li + li { border-top: 0; border-left: 1px solid var(--line) }

  .beat {
    display: flex;
    flex-direction: column;
    justify-content: start;
    gap: 0.2rem;
    height: 100%;
    min-height: 6.5rem;
    padding: 0.25rem 0;
  }

  .lines { order: 1; display: flex; flex-wrap: wrap; justify-content: center; gap: 0 }
  .line { display: grid; grid-auto-rows: 1.1rem; padding-bottom: 0.4rem }
  .outcome { font-size: 0.75rem; text-align: center }
  small { font-size: 0.65rem }
  .lines::before { display: none }
  p { margin-top: 0.2rem; text-align: center }
}
