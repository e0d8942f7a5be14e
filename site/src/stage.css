.stage {
  position: absolute;
  top: 50%;
  left: 50%;
  width: min(100vw, 137.5dvh);
  container-type: inline-size;
  aspect-ratio: 11 / 8;
  translate: -50% -50%;
}

canvas {
  display: block;
  width: 100%;
  height: 100%;
}

/* On an upright screen, the empty sea at each side is cropped. */
@media (orientation: portrait) {
  .stage { width: 108vw; }
}

/* On a phone that's on its side, the island moves down to leave room for the news. */
@media (orientation: landscape) and (max-height: 34rem) {
  .stage { top: 54%; width: min(100vw, 130dvh); }
}

ul {
  margin: 0;
  padding: 0;
  list-style: none;
}

.door {
  position: absolute;
  padding: 0.2em 0.6em;
  border-radius: 0.5em;
  background: #082c44c4;
  font-size: max(0.7rem, 1.3cqw);
  line-height: 1.15;
  text-align: center;
  white-space: nowrap;
  translate: -50% -50%;
  transition: background 300ms, scale 300ms;

  & b { display: block; font-size: 1.15em; }
  &.door-near { background: #ffcf70; color: var(--ink); }
  &:is(.door-lapping, .door-flooded) { background: var(--crimson); outline: 2px solid white; scale: 1.15; }
}
