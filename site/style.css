@import "stet/look";

@palette { color: #a32c2c; gray: warm }

:root {
  --font-sans: "Iowan Old Style", "Palatino Linotype", Palatino, Georgia, serif;
  --font-heading: var(--font-sans);
  --font-size: 1rem;
  --sea: #14587c;
  --gold: #f8c63e;
  --crimson: #a32c2c;
  --violet: #7a1fd6;
  --parchment: #f7ecd0;
  --ink: #432914;
  --faded-ink: #75573a;
}

body {
  background: var(--sea);
}

main.light {
  min-height: 100dvh;
  overflow: clip;
  background: radial-gradient(ellipse at 45% 40%, #2590ae, #1b7396 50%, var(--sea));
  color: #fff8e6;
  font-variant-numeric: lining-nums tabular-nums;
}

:is(h1, h2, p) {
  margin: 0;
}

/* Some browsers tell the page nothing of a press on a disabled button, so it goes to what's behind. */
button:disabled {
  pointer-events: none;
}

.scroll {
  border-radius: 0.5rem;
  background: var(--parchment);
  box-shadow: inset 0 0 1.5rem #b98a3c40, 0 0.3rem 0.9rem #04203c55;
  color: var(--ink);
}

@keyframes arrive {
  from { opacity: 0; translate: 0 0.6rem; }
}

/* The sea fills the window, and the panels sit in its corners. A press goes through them. The
   --panels lengths say how far they reach in from the edges, so that the island can keep clear. */
.play {
  --panels-above: 12rem;
  --panels-below: 11rem;
  --panels-beside: 17.4rem;
  --zoom: 1;
  --coin: 7.5rem;
  position: relative;
  display: grid;
  grid-template:
    "title  news  tools" auto
    "demand news  accounts" auto
    ".      .     ." 1fr
    "level  level lever" auto
    / auto 1fr auto;
  align-items: start;
  gap: 0.5rem 1rem;
  height: 100dvh;
  padding: 1rem 1.4rem 1.4rem;

  & > * { position: relative; pointer-events: none; }
  & > :not(.sea) { zoom: var(--zoom); }
  & > .sea { position: absolute; inset: 0; pointer-events: auto; }
  & > h1 { grid-area: title; align-self: center; font-size: 1.55rem; white-space: nowrap; }
  & > .tools { grid-area: tools; justify-self: end; pointer-events: auto; }
  & > .demand { grid-area: demand; width: 16rem; max-width: 100%; }
  & > .news { grid-area: news; }
  & > .accounts { grid-area: accounts; justify-self: end; width: 12rem; max-width: 100%; }
  & > .bargain { grid-area: accounts; place-self: end; width: 12rem; max-width: 100%; margin-bottom: -0.4rem; }
  & > .level { grid-area: level; align-self: end; max-width: 21rem; }
  & > .lever { grid-area: lever; place-self: end; margin-bottom: 0.5rem; pointer-events: auto; }
  & > .take-back { grid-area: lever; position: absolute; right: 0; bottom: calc(var(--coin) + 1.2rem); pointer-events: auto; }
}

/* On an upright screen, the panels go above and below the island. */
@media (orientation: portrait) {
  .play {
    grid-template:
      "title  tools" auto
      "demand accounts" auto
      ".      ." 1fr
      "news   lever" auto
      "level  lever" auto
      / minmax(0, 1fr) min(12rem, 33vw);
    gap: 0.7rem;
    padding: 0.7rem 0.8rem 1rem;

    & > .news { align-self: end; }
  }
}

@media (max-width: 34rem) {
  .play {
    & > h1 { max-width: calc(100vw - 13.5rem); font-size: 1.15rem; line-height: 1; white-space: normal; }
    & .accounts .fortune { flex-direction: column; align-items: end; gap: 0; }

    /* There's no room under the accounts, so the bargain takes the title's place. */
    & > .bargain { grid-area: title; place-self: center start; width: 16rem; margin-block: -0.2rem; }
    &:has(.bargain) > h1 { opacity: 0; }
  }
}

@media (max-width: 22rem) and (height > 45rem) {
  .play > .bargain { font-size: 0.75rem; }
  .play > .bargain small { display: none; }
}

@media (max-width: 34rem) and (height > 45rem) {
  .play {
    --panels-above: 14.5rem;
    --panels-below: 12.5rem;

    & > .bargain { max-width: min(100%, 100vw - 10.5rem); }
    & .demand small { display: block; margin: 0; }
    & .accounts div:not(.fortune) > * { font-size: 0.85rem; white-space: nowrap; }
    & > .level { gap: 0.5rem; font-size: 0.85rem; }
    & .news p { padding-inline: 0.7rem; font-size: 0.95rem; }
    & > .level svg { width: 3rem; }
  }
}

/* The panels shrink and grow with the corners that they have to fit in. */
@media (orientation: portrait) and (max-height: 45rem) {
  /* The narrower the window, the more lines the news and the advice take. */
  .play { --panels-above: 9.2rem; --panels-below: clamp(8.5rem, 18rem - 40vw, 10rem); --zoom: 0.75; }
}

@media (orientation: landscape) and ((max-width: 70rem) or (max-height: 37rem)) {
  .play { --panels-above: 10rem; --panels-beside: 14.6rem; --zoom: 0.82; }
  .play > .level { max-width: 19rem; }
}

@media (orientation: landscape) and ((max-width: 56rem) or (max-height: 34rem)) {
  .play { --panels-above: 8.2rem; --panels-beside: 10.8rem; --zoom: 0.68; padding: 0.6rem; }
  .play > .demand { width: 15rem; }
  .play > .level { gap: 0.5rem; max-width: 17.5rem; }
  .play > .level svg { width: 3rem; }
  .play .news p { font-size: 1rem; }
}

/* The pour button shrinks, so that "Take back" has room between it and the bargain's card. The
   advice narrows, since the near doors' tags come down beside it. */
@media (orientation: landscape) and (height < 20rem) {
  .play { --coin: 5.6rem; }
  .play > .level { max-width: 15rem; }
}

@media (min-width: 100rem) and (min-height: 56rem) {
  .play { --panels-above: 14.5rem; --panels-below: 13.5rem; --panels-beside: 21.4rem; --zoom: 1.25; }
}

.ledger {
  border: 0;
  background: none;

  & :is(th, td) {
    height: auto;
    padding: 0.15rem 0.3rem;
    border-color: #43291422;
    background: none;
    color: var(--ink);
    font-size: 0.9rem;
  }
}

/* In a narrow ledger, a balloon's lift goes under its winner, and then the figures shrink. */
.ledger td:last-child { white-space: normal; }

@container (width < 20rem) {
  .ledger :is(th, td) { padding-inline: 0.15rem; font-size: 0.78rem; }
}
