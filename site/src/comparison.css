.when {
  position: sticky;
  top: 0;
  z-index: 1;
  display: grid;
  grid-template-columns: 9rem minmax(0, 30rem);
  align-items: center;
  margin-block: -0.75rem;
  padding-block: 0.75rem;
  background: var(--paper);
}

.rivals {
  --chart-height: 13rem;
  display: grid;
  grid-template-columns: repeat(auto-fit, minmax(min(100%, 26rem), 1fr));
  gap: 1.25rem;
}

.rival {
  display: grid;
  grid-template: subgrid / minmax(0, 1fr);
  grid-row: span 5;
  gap: 0.7rem;
}

figcaption { margin: 0; color: var(--ink) }
figcaption p { margin: 0.3rem 0 0; font-size: 0.9rem; color: var(--soft-ink) }

.rival :global(.meaning), .rival :global(.whom) { display: none }
.rival :global(.figure) { --size: clamp(1.5rem, 3vw, 2rem) }

.in-time dl {
  display: grid;
  grid-template-columns: minmax(6.2rem, 1fr) minmax(0, 2fr);
  gap: clamp(0.4rem, 2vw, 1.5rem);
  margin: 0.4rem 0 0;
}

.not-yet {
  grid-row: span 4;
  display: grid;
  place-content: center;
  min-height: 8rem;
  margin: 0;
  border: 1px dashed var(--line);
  border-radius: var(--radius);
  color: var(--soft-ink);
  text-align: center;
}
