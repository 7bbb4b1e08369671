.tools { grid-area: tools; display: flex; gap: 0.2rem; justify-content: end; align-items: start }
.icon:not(:hover) { background: none; color: var(--faint) }
.new { border: 1px solid var(--edge); color: var(--gold) }

@media (width < 60rem) {
  .tools { gap: 0 }
  .new { padding-inline: 0.5rem }
  .new span { display: none }
}
