footer { padding-bottom: 4rem }
h2 { font-size: 1.45rem }

.points {
  display: grid;
  grid-template-columns: repeat(auto-fit, minmax(15rem, 1fr));
  gap: 1rem 2rem;
  font-size: 0.9rem;
  color: var(--soft-ink);
}

p { margin: 0 }
b { display: block; color: var(--ink) }
