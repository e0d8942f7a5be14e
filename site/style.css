@import "stet/look";

@palette { color: #a32c2c; gray: warm }

:root {
  --font-sans: "Iowan Old Style", "Palatino Linotype", Palatino, Georgia, serif;
  --font-heading: var(--font-sans);
  --font-size: 1rem;
  --sea: #14587c;
  --gold: #f8c63e;
  --crimson: #a32c2c;
  --parchment: #f7ecd0;
  --ink: #432914;
  --faded-ink: #75573a;
}

body {
  background: var(--sea);
}

main.light {
  min-height: 100dvh;
  overflow: clip;
  background: radial-gradient(ellipse at 45% 40%, #2590ae, #1b7396 50%, var(--sea));
  color: #fff8e6;
  font-variant-numeric: lining-nums tabular-nums;
}

:is(h1, h2, p) {
  margin: 0;
}

.scroll {
  border-radius: 0.5rem;
  background: var(--parchment);
  box-shadow: inset 0 0 1.5rem #b98a3c40, 0 0.3rem 0.9rem #04203c55;
  color: var(--ink);
}

@keyframes arrive {
  from { opacity: 0; translate: 0 0.6rem; }
}

/* The sea fills the window, and the panels sit in its corners. A press goes through them. */
.play {
  position: relative;
  display: grid;
  grid-template:
    "title  news  tools" auto
    "demand news  accounts" auto
    ".      .     ." 1fr
    "level  level lever" auto
    / 16rem 1fr 11.5rem;
  align-items: start;
  gap: 0.5rem 1rem;
  height: 100dvh;
  padding: 1rem 1.4rem 1.4rem;

  & > * { position: relative; pointer-events: none; }
  & > .sea { position: absolute; inset: 0; pointer-events: auto; }
  & > h1 { grid-area: title; align-self: center; font-size: 1.55rem; white-space: nowrap; }
  & > .tools { grid-area: tools; pointer-events: auto; }
  & > .demand { grid-area: demand; }
  & > .news { grid-area: news; }
  & > .accounts { grid-area: accounts; }
  & > .level { grid-area: level; align-self: end; max-width: 21rem; }
  & > .lever { grid-area: lever; place-self: end; margin-bottom: 0.5rem; pointer-events: auto; }
}

/* On an upright screen, the panels go above and below the island. */
@media (orientation: portrait) {
  .play {
    grid-template:
      "title  tools" auto
      "demand accounts" auto
      "news   news" 1fr
      "level  lever" auto
      / minmax(0, 18rem) minmax(7.5rem, 1fr);
    gap: 0.7rem;
    padding: 0.7rem 0.8rem 1rem;

    & > .accounts { justify-self: end; }
    & > .news { align-self: end; }
  }
}

@media (max-width: 34rem) {
  .play {
    & > h1 { font-size: 1.25rem; }
    & .demand small { display: block; margin: 0; }
    & .accounts .fortune { flex-direction: column; align-items: end; gap: 0; }
    & .accounts div:not(.fortune) > * { font-size: 0.85rem; white-space: nowrap; }
    & > .level { gap: 0.5rem; font-size: 0.85rem; }
    & > .level svg { width: 3rem; }
  }
}

/* A phone on its side has no corners to spare, so the panels shrink. */
@media (max-height: 34rem) {
  .play > :not(.sea) { zoom: 0.68; }
}

.ledger {
  border: 0;
  background: none;

  & :is(th, td) {
    height: auto;
    padding: 0.15rem 0.3rem;
    border-color: #43291422;
    background: none;
    color: var(--ink);
    font-size: 0.9rem;
  }
}
