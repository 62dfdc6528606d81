@import "stet/look";

@palette { color: #2f6b55; gray: warm }

:root {
  --font-heading: "Iowan Old Style", "Palatino Linotype", Palatino, Georgia, serif;
  --radius: 10px;
  --paper: light-dark(#f6efe2, #1c1f1c);
  --secondary: light-dark(#eadfc8, #30352f);
  --muted: light-dark(#eee4d0, #282c28);
  --border: light-dark(#dccfb4, #3c423b);
  --frame: light-dark(#fffaf0, #4a4840);
  --wood: light-dark(#dfc39a, #6d5639);
  --wood-edge: light-dark(#c9a677, #54412a);
}

html, body { background: var(--paper) }

h1, h2, h3 { font-family: var(--font-heading) }

.room {
  display: grid;
  grid-template-columns: minmax(0, 1fr);
  gap: 0.9rem;
  max-width: 82rem;
  margin: 0 auto;
  padding: 0.9rem clamp(0.75rem, 2.5vw, 2rem) 2rem;
}

.top {
  display: flex;
  flex-wrap: wrap;
  align-items: center;
  justify-content: space-between;
  gap: 0.5rem 1.5rem;
}

.top h1 { margin: 0; font-size: 1.6rem }
.top hgroup p { margin: 0; color: var(--muted-foreground) }

.bench {
  display: grid;
  grid-template-columns: minmax(0, 17rem) minmax(0, 1fr) minmax(0, 23rem);
  align-items: start;
  gap: 1.25rem;
}

.notes { display: grid; grid-template-columns: minmax(0, 1fr); gap: 0.8rem }
