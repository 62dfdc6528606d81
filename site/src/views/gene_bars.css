.genes {
  display: grid;
  grid-template-columns: auto 1fr;
  gap: 0.15rem 0.6rem;
  width: 100%;
  margin: 0;
  font-size: 0.85rem;
  text-align: start;
  white-space: nowrap;
}

dt, dd { margin: 0 }
dd { display: flex; align-items: center; gap: 0.5rem; color: var(--muted-foreground) }

.dots { display: flex; flex: 1; gap: 2px }
.dots i { flex: 1; height: 0.5rem; border-radius: 1rem; background: light-dark(#e0d5bf, #3a3f39) }
.dots i.filled { background: light-dark(#4d8b70, #7dbb9f) }
