ul {
  display: grid;
  gap: 0.4rem;
  margin: 0.5rem 0 0;
  padding: 0;
}

li {
  display: grid;
  grid-template-columns: auto 1fr;
  gap: 0.5rem;
  margin: 0;
  font-size: 0.85rem;
  line-height: 1.3;
}

b { display: inline-block }
.done { color: var(--good) }
