/* What every screen shares, and then the layout of a reign, which places the views of several files.
   Each view's own look is in the .css file beside it. */
@import "stet/look";

@palette { color: #a32c2c; gray: warm }

:root {
  --font-sans: "Iowan Old Style", "Palatino Linotype", Palatino, Georgia, serif;
  --font-heading: var(--font-sans);
  --font-size: 1rem;
  --sea: #14587c;
  --gold: #f8c63e;
  --crimson: #a32c2c;
  --violet: #7a1fd6;
  --parchment: #f7ecd0;
  --ink: #432914;
  --faded-ink: #75573a;
}

body {
  background: var(--sea);
}

main.light {
  min-height: 100dvh;
  overflow: clip;
  background: radial-gradient(ellipse at 45% 40%, #2590ae, #1b7396 50%, var(--sea));
  color: #fff8e6;
  font-variant-numeric: lining-nums tabular-nums;
}

:is(h1, h2, p) {
  margin: 0;
}

/* Some browsers tell the page nothing of a press on a disabled button, so it goes to what's behind. */
button:disabled {
  pointer-events: none;
}

.scroll {
  border-radius: 0.5rem;
  background: var(--parchment);
  box-shadow: inset 0 0 1.5rem #b98a3c40, 0 0.3rem 0.9rem #04203c55;
  color: var(--ink);
}

@keyframes arrive {
  from { opacity: 0; translate: 0 0.6rem; }
}

/* The sea fills the window, and the panels sit in its corners. A press goes through them. The
   --panels lengths say how far they reach in from the edges, so that the island can keep clear. */
.play {
  --panels-above: 12rem;
  --panels-below: 11rem;
  --panels-beside: 17.4rem;
  --zoom: 1;

  /* The button that pours is a coin, which may shrink. Its place and "Take back" keep its full width. */
  --full-coin: 7.5rem;
  --coin: var(--full-coin);

  position: relative;
  display: grid;
  grid-template:
    "title  news  tools" auto
    "demand news  accounts" auto
    ".      .     ." 1fr
    "level  level lever" auto
    / auto 1fr auto;
  align-items: start;
  gap: 0.5rem 1rem;
  height: 100dvh;
  padding: 1rem 1.4rem 1.4rem;

  & > * { position: relative; pointer-events: none; }
  & > :not(.sea) { zoom: var(--zoom); }
  & > .sea { position: absolute; inset: 0; pointer-events: auto; }
  & > h1 { grid-area: title; align-self: center; font-size: 1.55rem; white-space: nowrap; }
  & > .tools { grid-area: tools; justify-self: end; pointer-events: auto; }
  & > .demand { grid-area: demand; width: 16rem; max-width: 100%; }
  & > .news { grid-area: news; }
  & > .accounts { grid-area: accounts; justify-self: end; width: 12rem; max-width: 100%; }
  & > .bargain { grid-area: accounts; place-self: end; width: 12rem; max-width: 100%; margin-bottom: -0.4rem; }
  & > .level { grid-area: level; align-self: end; max-width: 21rem; }
  & > .lever { grid-area: lever; place-self: end; margin-bottom: 0.5rem; pointer-events: auto; }
  & > .take-back { grid-area: lever; position: absolute; right: 0; bottom: calc(var(--coin) + 1.2rem); pointer-events: auto; }
}

/* The layout above is for a laptop. The rules below fit it to other windows: upright ones, sideways
   ones, narrow ones and large ones. Each group goes from its largest windows to its smallest, and
   a later rule overrides an earlier one. */

/* Any upright window, such as a phone's or a tablet's. The panels go above and below the island. */
@media (orientation: portrait) {
  .play {
    grid-template:
      "title  tools" auto
      "demand accounts" auto
      ".      ." 1fr
      "news   lever" auto
      "level  lever" auto
      / minmax(0, 1fr) min(12rem, 33vw);
    gap: 0.7rem;
    padding: 0.7rem 0.8rem 1rem;

    & > .news { align-self: end; }
  }
}

/* A short upright phone. The panels shrink. The narrower it is, the more lines the news and the
   advice take below the island. */
@media (orientation: portrait) and (height <= 45rem) {
  .play {
    --panels-above: 9.2rem;
    --panels-below: clamp(8.5rem, 18rem - 40vw, 10rem);
    --zoom: 0.75;
  }
}

/* A sideways tablet, or a small window on a laptop. The panels shrink to fit the corners. */
@media (orientation: landscape) and ((width <= 70rem) or (height <= 37rem)) {
  .play {
    --panels-above: 10rem;
    --panels-beside: 14.6rem;
    --zoom: 0.82;

    & > .level { max-width: 19rem; }
  }
}

/* A sideways phone. The panels shrink further. */
@media (orientation: landscape) and ((width <= 56rem) or (height <= 34rem)) {
  .play {
    --panels-above: 8.2rem;
    --panels-beside: 10.8rem;
    --zoom: 0.68;
    padding: 0.6rem;

    & > .demand { width: 15rem; }
    & > .level { gap: 0.5rem; max-width: 17.5rem; }
    & > .level svg { width: 3rem; }
    & .news p { font-size: 1rem; }
  }
}

/* A sideways phone whose browser shows its bars. The coin shrinks, so that "Take back" has room
   between it and the bargain's card. The advice narrows, since the near doors' tags come down
   beside it. */
@media (orientation: landscape) and (height < 20rem) {
  .play {
    --coin: 5.6rem;

    & > .level { max-width: 15rem; }
  }
}

/* Any narrow window, which is mostly an upright phone's. There's no room under the accounts, so the
   bargain takes the title's place. */
@media (width <= 34rem) {
  .play {
    & > h1 { max-width: calc(100vw - 13.5rem); font-size: 1.15rem; line-height: 1; white-space: normal; }
    & .accounts .fortune { flex-direction: column; align-items: end; gap: 0; }
    & > .bargain { grid-area: title; place-self: center start; width: 16rem; margin-block: -0.2rem; }
    &:has(.bargain) > h1 { opacity: 0; }
  }
}

/* A tall upright phone. The panels keep their full size, so their words wrap or get smaller. */
@media (width <= 34rem) and (height > 45rem) {
  .play {
    --panels-above: 14.5rem;
    --panels-below: 12.5rem;

    & > .bargain { max-width: min(100%, 100vw - 10.5rem); }
    & .demand small { display: block; margin: 0; }
    & .accounts div:not(.fortune) > * { font-size: 0.85rem; white-space: nowrap; }
    & > .level { gap: 0.5rem; font-size: 0.85rem; }
    & .news p { padding-inline: 0.7rem; font-size: 0.95rem; }
    & > .level svg { width: 3rem; }
  }
}

/* The narrowest of those phones. The bargain's card says less, to fit beside the toolbar. */
@media (width <= 22rem) and (height > 45rem) {
  .play {
    & > .bargain { font-size: 0.75rem; }
    & > .bargain small { display: none; }
  }
}

/* A large monitor. The panels grow with the corners. */
@media (width >= 100rem) and (height >= 56rem) {
  .play {
    --panels-above: 14.5rem;
    --panels-below: 13.5rem;
    --panels-beside: 21.4rem;
    --zoom: 1.25;
  }
}
