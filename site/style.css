@import "stet/look";

@palette { color: #2f6b55; gray: warm }

:root {
  --font-heading: "Iowan Old Style", "Palatino Linotype", Palatino, Georgia, serif;
  --radius: 10px;
  --paper: light-dark(#faf5ea, #1c1f1c);
  --primary-text: light-dark(#24523f, #8fcbb0);
  --secondary: light-dark(#f1e8d5, #2b302a);
  --muted: light-dark(#f1e8d6, #282c28);
  --input: light-dark(#857a64, #82887f);
  --border: light-dark(#dccfb4, #3c423b);
  --frame: light-dark(#fffaf0, #4a4840);
  --wood: light-dark(#dfc39a, #6d5639);
  --wood-edge: light-dark(#c9a677, #54412a);
}

html, body { background: var(--paper) }

h1, h2, h3 { font-family: var(--font-heading) }

.room {
  display: grid;
  grid-template-columns: minmax(0, 1fr);
  gap: 0.9rem;
  max-width: 82rem;
  margin: 0 auto;
  padding: 0.9rem clamp(0.75rem, 2.5vw, 2rem) 2rem;
}

.top {
  display: flex;
  flex-wrap: wrap;
  align-items: center;
  justify-content: space-between;
  gap: 0.5rem 1.5rem;
}

.top h1 { margin: 0; font-size: 1.6rem }
.top hgroup p { margin: 0; color: var(--muted-foreground) }

.controls { display: flex; align-items: center; gap: 0.5rem; white-space: nowrap }
.controls .run { min-width: 7.6rem }

/* On a phone the page is long, so the buttons that pass time stay within reach. */
@media (width < 46rem) {
  .room { padding-bottom: 5rem }
  .top h1 { font-size: 1.35rem }
  .top hgroup p { font-size: 0.85rem }

  .controls {
    position: fixed;
    inset: auto 0 0;
    z-index: 1;
    gap: 0.35rem;
    padding: 0.55rem 0.75rem;
    border-top: 1px solid var(--border);
    background: var(--paper);
  }

  .controls .run { min-width: 5.5rem }
  .controls > button { flex: auto; padding-inline: 0.4rem; font-size: 0.85rem }
  .controls > button svg, #date { display: none }
  .toasts { --toasts-inset: auto 0.75rem 4.25rem auto }
}
