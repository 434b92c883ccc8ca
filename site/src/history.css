header {
  display: flex;
  flex-wrap: wrap;
  justify-content: space-between;
  align-items: center;
  gap: 0.6rem;
}

details {
  --background: var(--sheet);
  border-top: 1px solid var(--line);
  border-bottom: 0;
}

.aside { margin-top: 0.75rem }

/* Where the rows aren't cards, words wrap before the table scrolls, or the shares would be out of
   sight on a small laptop. */
@media (width > 48rem) {
  details :global(:is(th, td)) { min-width: 0; padding-inline: 0.3rem; white-space: normal }
  details :global(:is(th, td):nth-child(9)) { padding-left: 1.5vw }
}
