.beats { display: flex; flex-direction: column; min-height: 0; --card-size: 2.3rem }
ol { margin: 0.4rem 0 0; padding: 0; overflow-y: auto; list-style: none }
p { margin: 0.6rem 0 0; color: var(--faint); font-size: 0.8rem }
li + li { border-top: 1px solid var(--line) }

.beat {
  display: grid;
  grid-template-columns: auto minmax(0, 1fr) auto;
  gap: 0.6rem;
  align-items: center;
  width: 100%;
  min-height: clamp(2.9rem, 7.4vh, 3.8rem);
  padding: 0.25rem 0.5rem;
}

.beat:hover:enabled { background: #fdf3dc10 }
.beat[aria-pressed="true"] { background: #8fe0e618; box-shadow: inset 0 0 0 1px var(--sky) }
.beat:focus-visible { outline-offset: -2px }

.count {
  display: grid;
  place-items: center;
  width: 1.6rem;
  height: 1.6rem;
  border: 1px solid #f6c15b66;
  border-radius: 50%;
  color: var(--faint);
  font-size: 0.85rem;
  font-weight: 700;
}

.clears .count { background: var(--gold); color: var(--night) }
.late { opacity: 0.5 }

.lines { display: grid; gap: 0.15rem }
.line { display: flex; min-width: 0 }

.outcome { display: grid; line-height: 1.25; text-align: right; white-space: nowrap }
strong { color: var(--gold) }
small { color: var(--faint); font-size: 0.75rem }
.last { color: var(--rose); font-weight: 700 }
