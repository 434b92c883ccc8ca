header {
  display: flex;
  flex-wrap: wrap;
  justify-content: space-between;
  align-items: center;
  gap: 0.6rem;
}

details {
  --background: var(--sheet);
  container-type: inline-size;
  border-top: 1px solid var(--line);
  border-bottom: 0;
}

.aside { margin-top: 0.75rem }

/* Where the rows aren't cards, the words wrap and then shrink, so that the table never scrolls. */
@media (width > 48rem) {
  details :global(td) { font-size: min(1em, 1.9cqi) }
  details :global(th) { font-size: min(0.93em, 0.875rem, 1.75cqi) }
  details :global(:is(th, td)) { min-width: 0; padding-inline: 0.3rem; white-space: normal }
  details :global(.column-verdict) { padding-left: 1.5vw }
}
