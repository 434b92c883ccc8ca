.breakdown {
  container-type: inline-size;
  display: grid;
  grid-template-columns: minmax(0, 1fr);
  gap: 0.3rem;
  margin-top: 0.6rem;
}

.breakdown :global(th), .breakdown :global(td), .breakdown :global(tr) { background: var(--sheet) }
.breakdown :global(tbody tr:last-child td) { font-weight: 700 }

/* The columns close up, and then their words wrap, or the last would be out of sight on a tablet. */
@container (width >= 41rem) {
  .breakdown :global(:is(th, td)) { padding-inline: 0.5rem 0; white-space: normal }
  .breakdown :global(:is(th, td):first-child) { padding-left: 0 }
}

/* Cards would part the counts that are here to be compared. So they keep their columns, and a row's
   share and waits go on lines below them. No column is narrower than its longest word. */
@container (width < 41rem) {
  .breakdown :global(table) {
    display: grid;
    grid-template-columns:
      minmax(min-content, 1.25fr) minmax(min-content, 1.1fr) minmax(min-content, 1fr)
      minmax(min-content, 0.9fr) minmax(min-content, 1.25fr);
    min-width: 0;
  }

  .breakdown :global(:is(thead, tbody, tr)) {
    display: grid;
    grid-column: 1 / -1;
    grid-template-columns: subgrid;
  }

  .breakdown :global(tr) {
    align-items: end;
    gap: 0.2rem 0;
    height: auto;
    padding-block: 0.5rem;
    border-bottom: 1px solid var(--line);
  }

  .breakdown :global(th), .breakdown :global(td) {
    width: auto;
    min-width: 0;
    height: auto;
    padding: 0;
    border: 0;
    box-shadow: none;
    white-space: normal;
  }

  .breakdown :global(th.column-undecided) { padding-left: 0.5rem }
  .breakdown :global(td.column-kind) { font-weight: 700 }

  /* These have a line each, which begins with the column's title in place of a heading. */
  .breakdown :global(th:is(.column-share, .column-eventual, .column-typical)) {
    position: absolute;
    clip-path: inset(50%);
  }

  .breakdown :global(td:is(.column-share, .column-eventual, .column-typical)) {
    grid-column: 1 / -1;
    display: block;
    text-align: start;
  }

  .breakdown :global(td:is(.column-share, .column-eventual, .column-typical)::before) {
    content: attr(data-label) ": " / "";
    font-weight: 400;
    color: var(--soft-ink);
  }
}
