.surface, .take-back {
  touch-action: none;
  user-select: none;
  -webkit-user-select: none;
  -webkit-tap-highlight-color: transparent;
  cursor: pointer;
}

/* The button is a large coin, which sinks while it's held. The layout in style.css gives its sizes. */
.pour {
  display: grid;
  place-content: center;
  gap: 0;
  width: var(--coin);
  height: var(--coin);
  margin-inline: calc((var(--full-coin) - var(--coin)) / 2);
  border-radius: 50%;
  background: radial-gradient(circle at 35% 28%, #ffeda6, var(--gold) 55%, #e5a526);
  box-shadow: inset 0 0 0 0.4rem #ffe58a, inset 0 0 0 0.5rem #c98a1c, 0 0.5rem 0 #a56812, 0 0.9rem 1rem #04203c66;
  color: #553008;
  font-size: calc(var(--coin) / 3.75);
  font-weight: 700;
  line-height: 0.95;
  text-align: center;
  transition: translate 60ms, box-shadow 60ms;

  & small {
    color: inherit;
    font-size: 0.95rem;
  }

  &[aria-pressed="true"] {
    translate: 0 0.4rem;
    box-shadow: inset 0 0 0 0.4rem #ffe58a, inset 0 0 0 0.5rem #c98a1c, 0 0.1rem 0 #a56812, 0 0 2rem #ffd34d99;
  }

  &:focus-visible {
    outline: 3px solid white;
    outline-offset: 3px;
  }
}

/* It's a finger's height however far the panels shrink. Its look changes at once, since the chance
   is so short. */
.take-back {
  display: flex;
  align-items: center;
  justify-content: center;
  gap: 0.3rem;
  width: var(--full-coin);
  max-width: 100%;
  height: calc(2.75rem / var(--zoom));
  padding: 0;
  border-radius: 0.8rem;
  background: var(--parchment);
  box-shadow: inset 0 0 0 0.2rem var(--gold), 0 0 1rem #ffd34d99;
  color: var(--ink);
  font-size: 1rem;
  font-weight: 700;
  white-space: nowrap;
  transition: none;

  &[aria-disabled="true"] {
    background: #082c4466;
    box-shadow: none;
    color: #fff8e6a6;
    font-weight: 400;
    opacity: 1;
    cursor: default;
  }

  &:focus-visible {
    outline: 3px solid white;
    outline-offset: 2px;
  }
}
