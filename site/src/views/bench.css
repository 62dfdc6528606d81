.bench {
  display: grid;
  grid-template-columns: 17rem minmax(0, 1fr) 23rem;
  grid-template-areas: "tending closeup notes";
  align-items: start;
  gap: 1.25rem;
}

.bench > :global(.closeup) { grid-area: closeup }
.bench > :global(.tending) { grid-area: tending }
.notes { display: grid; grid-area: notes; grid-template-columns: minmax(0, 1fr); gap: 0.8rem }

@media (width < 72rem) {
  .bench {
    grid-template-columns: 17rem minmax(0, 1fr);
    grid-template-areas: "tending closeup" "tending notes";
  }
}

@media (width < 46rem) {
  .bench { grid-template-columns: minmax(0, 1fr); grid-template-areas: "closeup" "tending" "notes" }
}
