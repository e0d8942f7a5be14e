h2 {
  font-size: 1.6rem;
  outline: none;
}

button:not(.primary) {
  background: #43291418;

  &:hover:enabled { background: #ffe9a8; }
}
