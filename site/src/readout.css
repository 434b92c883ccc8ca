.readout {
  display: grid;
  align-content: start;
  padding-top: 0.5rem;
  border-top: 3px solid var(--measure);
  font-family: var(--font-sans);
  font-weight: 400;
  color: var(--measure);
  text-align: start;
  white-space: normal;
}

.name {
  font-size: clamp(0.7rem, 2.9vw, 0.9rem);
  font-weight: 700;
  line-height: 1.25;
}

.figure {
  --size: clamp(1.5rem, 3.6vw, 2.9rem);
  font: clamp(0.8rem, 1.5vw, 1.1rem)/1 var(--font-heading);
}

/* The empty piece keeps the line's height while there's no number on it. */
.figure b, .figure::before {
  font-size: var(--size);
  font-weight: 600;
  line-height: 1.15;
  font-variant-numeric: lining-nums tabular-nums;
}

.figure::before { content: "" }

.meaning {
  max-width: 12rem;
  font-size: 0.8rem;
  line-height: 1.3;
  color: var(--soft-ink);
}

@media (width < 40rem) or (height < 34rem) {
  .meaning { display: none }
}
