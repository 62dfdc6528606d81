.family { width: fit-content; min-width: 20rem; max-width: calc(100vw - 1rem); background: var(--paper) }

header { display: flex; align-items: center; justify-content: space-between; gap: 1rem }
header button { flex: none }
h2 { margin: 0; font-size: 1.4rem; overflow-wrap: anywhere }

ul, li { position: relative; margin: 0; padding: 0; list-style: none }

.relative {
  --portrait-size: 3.8rem;
  display: flex;
  align-items: center;
  gap: 0.5rem;
  margin-block: 0.15rem;
  padding: 0.3rem 0.5rem;
  border: 1px solid transparent;
  border-radius: 12px;
  background: light-dark(#22332a, #2c4236);
  color: #fffaf0;
  text-align: start;
  white-space: normal;
}

button.relative { justify-content: start; cursor: pointer }
button.relative:hover { background: #375244 }
.gone { border: 1px dashed var(--input); background: var(--muted); color: inherit }

.facts { display: grid; font-size: 0.76rem; line-height: 1.25; overflow-wrap: anywhere }
.facts strong { font: 600 1rem / 1.2 var(--font-heading) }
.facts em { color: light-dark(#96500a, #f0b46e) }
.source { opacity: 0.78 }

/* Each parent has a length of the fork (before), and a twig from that to its card (after). */
.parents::before, .parents > li::before, .parents > li::after { position: absolute; background: var(--wood-edge) }
.parents > li::before { content: ""; inset: 0 auto 0 0; width: 2px }
.parents > li::after { content: ""; left: 0; width: var(--twig); height: 2px }
.parents > li { padding-left: var(--twig) }

/* The generations run from left to right. */
@media (width >= 68rem) {
  li { --twig: 0.8rem; display: flex; align-items: center }
  .relative { width: 14rem }
  .parents { padding-left: var(--twig) }
  .parents::before { content: ""; top: calc(50% - 1px); left: 0; width: var(--twig); height: 2px }
  .parents > li::after { top: calc(50% - 1px) }
  .parents > li:first-child::before { top: 50% }
  .parents > li:last-child::before { bottom: 50% }
}

/* Where four columns won't fit, parents hang below their child. */
@media (width < 68rem) {
  .family { width: 26rem; min-width: 0; padding: 0.9rem 0.75rem }
  li { --twig: 0.8rem; display: grid; grid-template-columns: minmax(0, 1fr) }
  .relative { width: 100% }
  .parents { margin-left: 0.9rem }
  .parents > li::after { top: 2.4rem }
  .parents > li:last-child::before { height: 2.4rem }
}
