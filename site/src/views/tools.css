.tools { grid-area: tools; display: flex; gap: 0.2rem; justify-content: end; align-items: start }
