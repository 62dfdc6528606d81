.window {
  position: relative;
  overflow: hidden;
  border: 8px solid var(--frame);
  border-bottom: 0;
  border-radius: 18px 18px 6px 6px;
  background: var(--wood-edge);
  box-shadow: 0 8px 14px -8px rgb(60 40 10 / 0.5);
}

.outdoors {
  position: absolute;
  width: 100%;
  height: calc(100% - 4.3rem);
  object-fit: cover;
  object-position: 63% bottom;
}

@media (prefers-color-scheme: dark) {
  .outdoors { filter: brightness(0.5) saturate(1.2) }
}

.sill {
  position: relative;
  display: grid;
  grid-template-columns: repeat(8, minmax(0, 1fr));
  margin: 0;
  padding: 0;
  list-style: none;
}

/* Each pot brings its own length of board, so a row that wraps becomes a second shelf. */
.sill li {
  margin: 0;
  background: linear-gradient(var(--wood) 1.6rem, var(--wood-edge) 1.6rem) bottom / 100% 4.4rem no-repeat;
}

.pot {
  display: grid;
  grid-template-columns: minmax(0, 1fr);
  justify-items: center;
  gap: 0;
  width: 100%;
  padding: 0;
  background: none;
  outline-offset: -3px;
  cursor: pointer;
}

.pot .picture { width: 100%; transition: transform 0.2s; transform-origin: bottom }
.pot:hover .picture { transform: scale(1.04) }

.tag {
  display: grid;
  grid-template-columns: minmax(0, 1fr);
  place-content: center;
  width: 88%;
  height: 2.3rem;
  margin: 0.35rem 0 0.25rem;
  border-radius: 6px;
  background: light-dark(#fffaf0, #2c2a24);
  color: light-dark(#3b3226, #f1e9d8);
  line-height: 1.15;
  text-align: center;
}

.tag > * { overflow: hidden; color: inherit; text-overflow: ellipsis; white-space: nowrap }
.tag strong { font-family: var(--font-heading) }
.pot[aria-pressed="true"] .tag {
  background: light-dark(#24523f, #a5d8bf);
  color: light-dark(#fffaf0, #14231b);
}

.vacant .tag { background: light-dark(rgb(255 250 240 / 0.6), rgb(44 42 36 / 0.5)) }

@media (width < 50rem) {
  .sill { grid-template-columns: repeat(4, minmax(0, 1fr)) }
  .tag { width: 94%; font-size: 0.8rem }
  .tag small { font-size: 0.68rem }
}
