.seed-dialog { width: min(48rem, 100vw - 1.5rem); max-width: none; background: var(--paper) }

.partners { display: flex; flex-wrap: wrap; gap: 0.4rem }
.partners button { display: grid; gap: 0; height: auto; padding-block: 0.4rem; line-height: 1.25 }
.partners button[aria-pressed="true"] { background: var(--primary); color: var(--primary-foreground) }
.partners small { color: inherit }

.seeds {
  display: grid;
  grid-template-columns: repeat(auto-fit, minmax(13rem, 1fr));
  gap: 0.7rem;
  padding: 0;
}

.seeds li {
  display: grid;
  justify-items: center;
  gap: 0.6rem;
  margin: 0;
  padding: 0.8rem;
  border-radius: 12px;
  background: var(--card);
}

.seeds .sprig { width: 6.5rem }

@media (width < 46rem) {
  .seeds { grid-template-columns: 1fr }
  .seeds li { grid-template-columns: 4rem 1fr; justify-items: stretch }
  .seeds .sprig { grid-row: span 2; align-self: center; width: 100% }
}
