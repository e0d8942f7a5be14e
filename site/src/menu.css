.tools {
  display: flex;
  justify-content: end;
  gap: 0.4rem;

  & button {
    background: #082c4499;
    color: inherit;
  }

  & button:hover { background: #082c44; }
  & button:focus-visible { outline: 2px solid white; }
}

h2 {
  font-size: 1.6rem;
  outline: none;
}

ul {
  display: grid;
  gap: 0.3rem;
  margin: 0;
  padding-left: 1.2rem;
}

/* Rules that don't fit scroll behind the buttons. The shadow hides them in the dialog's padding. */
.choices, .way-back {
  position: sticky;
  bottom: 0;
  display: grid;
  padding-top: 0.6rem;
  background: var(--parchment);
}

.choices {
  --cover: 0 2rem 0 2rem var(--parchment), 0 1.8rem 0.4rem 2rem #43291440;
  box-shadow: var(--cover);
}

/* A short window has room to keep only the way back in view. */
@media (height <= 34rem) {
  .choices { display: contents; }
  .way-back { box-shadow: var(--cover); }
}
