.gridline {
  position: absolute;
  inset-inline: 0;
  border-top: 1px solid color-mix(in srgb, var(--ink) 10%, transparent);
  font: 0.72rem/1 var(--font-sans);
  color: var(--soft-ink);
  pointer-events: none;
}

span, small {
  position: absolute;
  top: -0.55em;
  font: inherit;
}

span { right: calc(100% + 0.3em) }

small { top: 0.5em; right: calc(100% + 0.3em) }
