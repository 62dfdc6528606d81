.closeup {
  display: grid;
  grid-template-columns: minmax(0, 1fr);
  align-content: start;
  justify-items: center;
  margin: 0;
  padding: 0.8rem 0.8rem 0.9rem;
  border-radius: 16px;
  background: radial-gradient(circle at 45% 45%, #31473c, #17231d 75%);
  color: #fffaf0;
}

figcaption {
  display: flex;
  flex-wrap: wrap;
  align-items: baseline;
  justify-content: space-between;
  gap: 0 1rem;
  width: 100%;
  margin: 0;
  padding: 0 0.4rem;
  color: #c5d3c8;
}

#kind { flex-basis: 100% }
figcaption strong { color: #fffaf0; font: 600 1.5rem var(--font-heading) }

.layers { display: grid; cursor: pointer; width: min(100%, max(22rem, 100dvh - 27.5rem)) }
.layer { grid-area: 1 / 1; width: 100% }

.legend { display: flex; flex-wrap: wrap; justify-content: center; gap: 0.35rem }

.legend button {
  padding-inline: 0.7rem;
  border: 1px solid rgb(255 250 240 / 0.3);
  border-radius: 2rem;
  background: none;
  box-shadow: none;
  color: inherit;
  font-size: 0.85rem;
}

@media (width < 46rem) {
  .legend { gap: 0.25rem; margin-inline: -0.6rem }
  .legend button { gap: 0.25rem; padding-inline: 0.45rem; font-size: 0.75rem }
}

.legend button:hover { background: rgb(255 250 240 / 0.12) }
.legend button:focus-visible { outline: 2px solid #fffaf0; outline-offset: 2px }
.legend button[aria-pressed="true"] { background: #fffaf0; color: #16201b }
.legend i { width: 0.7rem; height: 0.7rem; border-radius: 50% }
