.recipe { width: min(30rem, 100vw - 1.5rem); max-width: none; background: var(--paper) }

header { display: flex; align-items: center; justify-content: space-between }
h2 { margin: 0; font-size: 1.4rem }
h3 { margin: 0.9rem 0 0; font-size: 1rem }
p { margin: 0; overflow-wrap: anywhere }

.plant { display: grid; grid-template-columns: auto minmax(0, 1fr); align-items: center; gap: 0.8rem }
.frame { --portrait-size: 6rem; display: flex; padding: 0.3rem; border-radius: 12px; background: #22332a }
.facts { display: grid; grid-template-columns: minmax(0, 1fr); gap: 0.4rem }

ol { margin: 0.3rem 0 0; padding: 0; font-size: 0.88rem; list-style: none }
li { margin: 0; padding: 0.35rem 0; border-top: 1px solid var(--border) }

footer { flex-wrap: nowrap; align-items: center; justify-content: space-between }
footer button { flex: none }
