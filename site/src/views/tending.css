.tending { display: grid; grid-template-columns: minmax(0, 1fr); gap: 0.8rem }
.tending > div { display: grid; grid-template-columns: minmax(0, 1fr); gap: 0.3rem }

h3 { margin: 0; font-size: 1rem }
p { margin: 0 }

.name {
  width: 100%;
  height: auto;
  padding: 0;
  border: 0;
  border-bottom: 1px dashed var(--border);
  border-radius: 0;
  background: none;
  box-shadow: none;
  font: 600 1.6rem var(--font-heading);
}

.descent { display: grid; grid-template-columns: minmax(0, 1fr) auto; align-items: center; gap: 0.5rem }
.descent small { overflow-wrap: anywhere }

.segmented { display: flex; width: 100% }
.segmented button { flex: 1; padding-inline: 0.3rem }
.segmented button[aria-pressed="true"] { background: var(--primary); color: var(--primary-foreground) }

.following {
  padding: 0.45rem 0.7rem;
  border-radius: 10px;
  background: light-dark(#dcebdd, #25382e);
  font-size: 0.85rem;
  line-height: 1.35;
}

/* On a phone the rosette is just above, so that it can be watched while it's tended. */
@media (width < 46rem) {
  .care { order: -1 }
}
