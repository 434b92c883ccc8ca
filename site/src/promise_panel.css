.promise {
  display: grid;
  grid-template-columns: 19.6rem minmax(0, 1fr);
  align-items: start;
  gap: 1.25rem 2.5rem;
}

.pledge, .outcomes { display: grid; grid-template-columns: minmax(0, 1fr); gap: 0.7rem }
.pledge p { margin: 0; font: 1rem/1.45 var(--font-heading) }

fieldset {
  display: grid;
  grid-template-columns: repeat(4, 1fr);
  gap: 0.35rem;
  min-width: 0;
  margin: 0;
  padding: 0;
  border: 0;
}

legend { margin-bottom: 0.4rem; padding: 0; font: 700 0.9rem var(--font-sans) }

label {
  position: relative;
  display: block;
  padding-block: 0.7rem;
  border: 1.5px solid var(--ink);
  border-radius: var(--radius);
  font: 700 0.85rem/1.4 var(--font-sans);
  text-align: center;
  white-space: nowrap;
}

/* The radio button lies unseen over its label, which shows its state and its focus. */
input {
  position: absolute;
  inset: 0;
  width: 100%;
  height: 100%;
  margin: 0;
  opacity: 0;
  cursor: pointer;
}

label:has(:checked) { background: var(--ink); color: var(--sheet) }
label:has(:focus-visible) { outline: 2px solid var(--ink); outline-offset: 2px }

@media (forced-colors: active) {
  label:has(:checked) { border: 3px solid Highlight }
}

.shares {
  display: grid;
  grid-template-columns: 1fr 1.3fr 1fr;
  gap: 0.7rem clamp(0.4rem, 2vw, 1.5rem);
  margin: 0;
}

@media (width < 70rem) {
  .promise { grid-template-columns: minmax(0, 1fr) }
  .pledge { max-width: 40rem }
}

@media (width < 40rem) {
  .shares { grid-template-columns: minmax(0, 1fr) }
}
