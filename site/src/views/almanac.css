.almanac { width: min(62rem, 100vw - 1.5rem); max-width: none; background: var(--paper) }

header { display: flex; align-items: center; justify-content: space-between }
h2 { margin: 0; font-size: 1.6rem }
h3 { font-size: 1.15rem }
h3 small { display: block; font: 400 0.85rem var(--font-sans) }

ul {
  display: grid;
  grid-template-columns: repeat(auto-fill, minmax(8.8rem, 1fr));
  gap: 0.6rem;
  margin-top: 0.5rem;
  padding: 0;
}

li {
  position: relative;
  display: flex;
  flex-direction: column;
  align-items: center;
  gap: 0.1rem;
  margin: 0;
  padding: 0.6rem;
  border-radius: 12px;
  text-align: center;
}

.found { background: radial-gradient(circle at 50% 30%, #31473c, #17231d 80%); color: #fffaf0 }
.missing { background: var(--muted) }

.blank {
  display: grid;
  place-items: center;
  width: 7rem;
  height: 7rem;
  scale: 0.8;
  border: 2px dashed var(--wood-edge);
  border-radius: 50%;
  color: var(--wood-edge);
  font: 2.5rem var(--font-heading);
}

strong { font: 600 1.05rem var(--font-heading) }
.rarity { font-size: 0.66rem; letter-spacing: 0.08em; text-transform: uppercase; opacity: 0.75 }
li small { color: inherit; font-size: 0.76rem; line-height: 1.3; opacity: 0.85 }

.open, .no-recipe { margin-top: auto; padding-top: 0.25rem; font-size: 0.8rem }
.no-recipe { font-style: italic; opacity: 0.75 }
.open { position: static; background: none; color: #ffcf3f; text-decoration: underline }
.open:focus-visible { outline: 2px solid #fffaf0 }

/* A tap anywhere on an entry opens it. */
.open::after { content: ""; position: absolute; inset: 0 }
