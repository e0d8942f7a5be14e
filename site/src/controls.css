.surface {
  touch-action: none;
  user-select: none;
  -webkit-user-select: none;
  -webkit-tap-highlight-color: transparent;
  cursor: pointer;
}

/* The button is a large coin, which sinks while it's held. */
.pour {
  display: grid;
  place-content: center;
  gap: 0;
  width: 7.5rem;
  height: 7.5rem;
  border-radius: 50%;
  background: radial-gradient(circle at 35% 28%, #ffeda6, var(--gold) 55%, #e5a526);
  box-shadow: inset 0 0 0 0.4rem #ffe58a, inset 0 0 0 0.5rem #c98a1c, 0 0.5rem 0 #a56812, 0 0.9rem 1rem #04203c66;
  color: #553008;
  font-size: 2rem;
  font-weight: 700;
  line-height: 0.95;
  text-align: center;
  transition: translate 60ms, box-shadow 60ms;

  & small {
    color: inherit;
    font-size: 0.95rem;
  }

  &[aria-pressed="true"] {
    translate: 0 0.4rem;
    box-shadow: inset 0 0 0 0.4rem #ffe58a, inset 0 0 0 0.5rem #c98a1c, 0 0.1rem 0 #a56812, 0 0 2rem #ffd34d99;
  }

  &:focus-visible {
    outline: 3px solid white;
    outline-offset: 3px;
  }
}
