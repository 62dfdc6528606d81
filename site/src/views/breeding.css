.breeding { display: grid; gap: 0.35rem }
.breeding button { justify-content: start; width: 100% }

h3 { margin: 0; font-size: 1rem }
