.stage {
  position: absolute;
  top: 50%;
  left: 50%;
  min-width: 60vmin;
  container-type: inline-size;
  aspect-ratio: 11 / 8;
  translate: -50% -50%;
}

canvas {
  display: block;
  width: 100%;
  height: 100%;
}

/* On an upright screen, the empty sea at each side is cropped, and the island and its tags have to
   fit between the panels. */
@media (orientation: portrait) {
  .stage {
    --room: calc(100dvh - var(--panels-above) - var(--panels-below));
    top: calc(var(--panels-above) + var(--room) / 2 - 0.6rem);
    width: min(108vw, 1.75 * (var(--room) - 3.5rem));
  }
}

/* On a wide screen, the tags have to pass either between the corners' panels or under them. On a
   short one, they also need room below the news. */
@media (orientation: landscape) {
  .stage {
    --between: calc(2 * (100vw - 2 * var(--panels-beside) - 5rem));
    --under: calc(1.7 * (100dvh - 2 * var(--panels-above) - 3.5rem));
    width: min(100vw, 137.5dvh, max(var(--between), var(--under)), 1.8 * (100dvh - 7rem));
  }
}

ul {
  margin: 0;
  padding: 0;
  list-style: none;
}

.door {
  position: absolute;
  padding: 0.2em 0.6em;
  border-radius: 0.5em;
  background: #082c44c4;
  font-size: max(0.7rem, 1.3cqw);
  line-height: 1.15;
  text-align: center;
  white-space: nowrap;
  translate: -50% -50%;

  /* The colors change at once, since dark and light can't fade past each other and stay readable. */
  transition: scale 300ms;

  &.hanging { translate: -50% 0; transform-origin: top; }
  & b { display: block; font-size: 1.15em; }
  &.door-near { background: #ffcf70; color: var(--ink); }
  &.door-lapping { background: var(--crimson); outline: 2px solid white; scale: 1.15; }
  &.door-flooded { padding-inline: 0.3em; background: white; color: #0a3fa8; outline: 3px solid; scale: 1.15; }
  &.door-flooded b { font-size: 1em; }
}

/* On a very short screen, a far tag takes one line, or it would reach down over the balloons. */
@media (orientation: landscape) and (height < 20rem) {
  .door:not(.hanging) {
    translate: -50% -85%;

    & b { display: inline; }
  }
}
