.ending {
  display: flex;
  flex-wrap: wrap;
  align-content: center;
  align-items: flex-start;
  justify-content: center;
  gap: 1.2rem;
  min-height: 100dvh;
  padding: 1rem;
  animation: arrive 600ms ease-out;
}

/* The map leaves room for the heading, which takes the focus and would scroll it away. */
canvas {
  width: min(100%, 100dvh - 9rem, 60rem);
  height: auto;
  border-radius: 0.3rem;
  box-shadow: 0 0.5rem 1.5rem #04203c88;
}

section {
  display: grid;
  grid-template-columns: minmax(0, 1fr);
  gap: 0.7rem;
  width: min(100%, 27rem);
  padding: 1.1rem 1.3rem;
  container-type: inline-size;
  --fortune: #94600f;
}

h1 {
  font-size: 1.8rem;
  outline: none;
}

button:not(.primary) {
  background: #43291418;

  &:hover { background: #ffe9a8; }
}

#record {
  color: var(--crimson);
  font-weight: 700;
}

/* The ledger's cells are made by the data table, and not by ending.stet, so they need :global. */
.ledger {
  border: 0;
  background: none;
}

.ledger :global(:is(th, td)) {
  height: auto;
  padding: 0.15rem 0.3rem;
  border-color: #43291422;
  background: none;
  color: var(--ink);
  font-size: 0.9rem;
}

/* In a narrow ledger, a balloon's lift goes under its winner, and then the figures shrink. */
.ledger :global(td:last-child) { white-space: normal; }

@container (width < 20rem) {
  .ledger :global(:is(th, td)) { padding-inline: 0.15rem; font-size: 0.78rem; }
}

/* A sideways window that's wide enough has the accounts beside the map, and not under it. */
@media (orientation: landscape) and (min-width: 52rem), (min-aspect-ratio: 5 / 4) and (min-width: 34rem) {
  .ending { --beside-map: clamp(19rem, 45%, 27rem); }
  canvas { width: min(100% - var(--beside-map) - 1.5rem, 100dvh - 2rem, 60rem); }
  section { width: var(--beside-map); }
}
