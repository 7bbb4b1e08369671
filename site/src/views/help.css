.help { width: 56rem; max-width: calc(100vw - 1.5rem); --card-size: 2.3rem }
.pages { display: grid; grid-template-columns: repeat(auto-fit, minmax(min(20rem, 100%), 1fr)); gap: 0 2.5rem; margin: 0 }

h4 { margin: 1rem 0 0.3rem; color: var(--gold); font: 1.05rem var(--font-heading) }
p { margin: 0.3rem 0 0.7rem }

figure { margin: 0.6rem 0 }
figcaption { margin: 0.15rem 0 0; color: var(--faint); font-size: 0.85rem }
.spoke { display: flex; align-items: center; color: var(--gold) }
.spoke span { padding: 0.15rem; opacity: 0.45 }
.spoke span:first-of-type { margin-left: 0.4rem }
.spoke .cleared { border-bottom: 2px solid var(--gold); opacity: 1 }

ul { display: grid; gap: 0.6rem; margin: 1rem 0; padding: 0 }
li { display: grid; grid-template-columns: 2.5rem 1fr; gap: 0.8rem; align-items: center; margin: 0 }

.mark { display: grid; place-items: center; aspect-ratio: 1; border-radius: 50%; font-size: 0.85rem; font-weight: 700 }
.glow { border: 2px solid var(--gold); box-shadow: 0 0 0.5rem var(--gold) }
.dashed { border: 2px dashed; color: var(--sky) }
.solid { margin: 0.5rem; background: var(--gold); color: var(--night) }
