.tools {
  display: flex;
  justify-content: end;
  gap: 0.4rem;

  & button {
    background: #082c4499;
    color: inherit;
  }

  & button:hover { background: #082c44; }
  & button:focus-visible { outline: 2px solid white; }
}

h2 {
  font-size: 1.6rem;
  outline: none;
}

ul {
  display: grid;
  gap: 0.3rem;
  margin: 0;
  padding-left: 1.2rem;
}
