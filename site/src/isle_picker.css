fieldset {
  display: grid;
  grid-template-columns: repeat(3, 1fr);
  gap: 0.4rem;
  margin: 0;
}

legend {
  margin-bottom: 0.3rem;
  color: var(--faded-ink);
  font-size: 0.95rem;
  font-style: italic;
  font-weight: 400;
}

button {
  display: grid;
  align-content: center;
  justify-content: stretch;
  gap: 0;
  width: 100%;
  height: 100%;
  padding: 0.45rem 0.2rem;
  border: 1px solid #43291440;
  border-radius: 0.4rem;
  font-size: 0.9rem;
  line-height: 1.25;
  text-align: center;
  white-space: normal;

  & small { color: var(--faded-ink); font-size: 0.85rem; }
  &[aria-current="true"] { border-color: var(--crimson); background: #fff8e6; }
  &:hover { background: #ffe9a8; }
}
