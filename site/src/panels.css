.demand {
  display: grid;
  gap: 0.2rem;
  padding: 0.7rem 1rem 0.9rem;
  font-size: 0.95rem;

  & h2 { font-size: 1.4rem; }
  & small { margin-left: 0.3rem; color: var(--faded-ink); font-size: 0.95rem; font-style: italic; font-weight: 400; }
  & b { font-size: 1.15rem; }
}

.bar {
  overflow: hidden;
  border-radius: 1rem;
  background: #43291426;

  & div { height: 100%; }
  &.paid { height: 0.7rem; }
  &.paid div { background: repeating-linear-gradient(90deg, var(--gold) 0 4px, #c98a1c 4px 5px); }
  &.time { height: 0.3rem; }
  &.time div { background: var(--crimson); }
}

.accounts {
  display: grid;
  gap: 0;
  margin: 0;

  & div { display: flex; align-items: baseline; justify-content: space-between; gap: 1rem; }
  & dt, & dd { margin: 0; color: inherit; font-size: 1rem; }
  & .fortune dd { color: var(--fortune, #ffdf73); font-size: 2.1rem; font-weight: 700; line-height: 1.1; }
}

.level {
  display: flex;
  align-items: center;
  gap: 0.8rem;
  line-height: 1.3;

  & svg { flex: none; width: 4.5rem; }
}

.news p {
  width: fit-content;
  margin: auto;
  padding: 0.45rem 1.1rem;
  border-radius: 1.3rem;
  background: #082c44d9;
  font-size: 1.1rem;
  line-height: 1.3;
  text-align: center;
  text-wrap: balance;
  animation: arrive 250ms ease-out;

  &.news-feasting { background: var(--gold); color: var(--ink); }
  &:is(.news-collecting, .news-overdue, .news-ended) { background: var(--crimson); }
}
