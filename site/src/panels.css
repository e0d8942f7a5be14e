.demand {
  display: grid;
  gap: 0.2rem;
  padding: 0.7rem 1rem 0.9rem;
  font-size: 0.95rem;

  & h2 { font-size: 1.4rem; }
  & small { margin-left: 0.3rem; color: var(--faded-ink); font-size: 0.95rem; font-style: italic; font-weight: 400; }
  & b { font-size: 1.15rem; }
}

.bar {
  overflow: hidden;
  border-radius: 1rem;
  background: #43291426;

  & div { height: 100%; }
  &.paid { height: 0.7rem; }
  &.paid div { background: repeating-linear-gradient(90deg, var(--gold) 0 4px, #c98a1c 4px 5px); }
  &.time { height: 0.3rem; }
  &.time div { background: var(--crimson); }
  &.gained { height: 0.2rem; background: #ffffff47; }
  &.gained div { background: var(--gold); }
}

/* It has the color of the field and the balloons while it's open or won. */
.bargain {
  display: grid;
  align-content: center;
  min-height: 2.4rem;
  padding: 0.4rem 0.4rem 0.3rem;
  border-radius: 0.5rem;
  background: #082c44d9;
  font-size: 0.9rem;
  line-height: 1.1;
  text-align: center;
  text-wrap: balance;
  animation: arrive 250ms ease-out;

  & #offer { font-weight: 700; }
  & small { color: inherit; font-size: 0.8rem; }
  &:has(.bar) { background: var(--violet); }
  &:has(.bar) p { white-space: nowrap; }
  &.won { background: #f3e3ff; color: #54129b; outline: 3px solid var(--violet); animation: cheer 400ms 4; }
}

@keyframes cheer {
  50% { outline-color: white; box-shadow: 0 0 1.2rem 0.4rem #e2c2ff; }
}

.accounts {
  display: grid;
  gap: 0;
  margin: 0;

  & div { display: flex; align-items: baseline; justify-content: space-between; gap: 1rem; }
  & dt, & dd { margin: 0; color: inherit; font-size: 1rem; }
  & .fortune dd { color: var(--fortune, #ffdf73); font-size: 2.1rem; font-weight: 700; line-height: 1.1; }
}

.level {
  display: flex;
  align-items: center;
  gap: 0.8rem;
  line-height: 1.3;

  & svg { flex: none; width: 4.5rem; }
}

.news p {
  width: fit-content;
  margin: auto;
  padding: 0.45rem 1.1rem;
  border-radius: 1.3rem;
  background: #082c44d9;
  font-size: 1.1rem;
  line-height: 1.3;
  text-align: center;
  text-wrap: balance;
  animation: arrive 250ms ease-out;

  &.news-feasting { background: var(--gold); color: var(--ink); }
  &:is(.news-collecting, .news-overdue, .news-ended):not(.calm) { background: var(--crimson); }
}
