/* Only the tray scrolls, so the chosen leaf's name and the buttons stay in sight. */
.cutting-dialog {
  display: flex;
  flex-direction: column;
  gap: 0.5rem;
  width: min(56rem, 100vw - 1rem);
  max-width: none;
  background: var(--paper);
}

h2, p, footer, .tray, .stepper, .obstacle { margin: 0 }
h2 { overflow-wrap: anywhere }

.tray {
  overflow-y: auto;
  min-height: 5rem;
  padding: 0.4rem;
  scroll-padding: 1rem;
  border-radius: 12px;
  background: var(--card);
}

.weeks { columns: 22rem }

.week {
  display: grid;
  grid-template-columns: 3rem minmax(0, 1fr);
  break-inside: avoid;
  border-bottom: 1px solid var(--muted);
}

.week small { align-self: center; font-size: 0.7rem; white-space: nowrap }
.week .leaves { grid-area: 1 / 2; width: 100% }

.places { display: grid; grid-area: 1 / 2; grid-template-columns: repeat(var(--columns), minmax(0, 1fr)) }
.places input { all: unset; display: grid; place-content: center; border-radius: 6px; cursor: pointer }
.places input::before { content: none }
.places input:hover { box-shadow: inset 0 0 0 1px var(--input) }
.places input:checked { box-shadow: inset 0 0 0 2px var(--primary-text) }
.places input:focus-visible { outline: 2px solid var(--primary-text) }

.places input.rooted { background: color-mix(in srgb, var(--card) 65%, transparent) }
.places input.rooted::after { content: "✓"; color: light-dark(#96500a, #f0b46e); font-weight: 700 }

.stepper { display: flex; align-items: center; justify-content: center; gap: 0.5rem }
.stepper strong { min-width: 12rem; font-family: var(--font-heading); text-align: center }

.obstacle { flex: none; min-height: 1lh; color: light-dark(#96500a, #f0b46e); text-align: center }

@media (width < 46rem) {
  .cutting-dialog { padding: 0.75rem 0.5rem }
}
