.ending {
  position: absolute;
  top: 50%;
  left: 50%;
  translate: -50% -50%;
  display: grid;
  gap: 0.6rem;
  place-content: center;
  justify-items: center;
  width: 19rem;
  aspect-ratio: 1;
  border: 4px double var(--gold);
  border-radius: 50%;
  background: #1b1230f5;
  box-shadow: 0 0 5rem 2rem #150f26cc;
  animation: appear calc(var(--turn) * 2) var(--sway);
}

p { margin: 0 }
.total { color: var(--gold); font: 2.1rem var(--font-heading) }

@keyframes appear {
  from { opacity: 0; scale: 0.7 }
}
