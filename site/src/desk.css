.desk {
  display: grid;
  grid-template:
    "controls dashboard" auto
    "latest dashboard" auto
    "goals dashboard" 1fr
    "kept kept" auto / 21rem minmax(0, 1fr);
  gap: 0.8rem 2rem;
  --chart-height: clamp(15rem, 100svh - 29.5rem, 28rem);
}

.controls {
  grid-area: controls;
  display: grid;
  gap: 0.7rem;
}

/* A heading that wrapped in September would move the buttons from under the pointer. */
.controls h3 { font-size: clamp(1.1rem, 5vw, 1.3rem); white-space: nowrap }

/* The look fades an unavailable button, and its focus ring would be too faint to find. */
.controls [aria-disabled=true]:focus-visible { opacity: 0.6; outline-color: var(--ink) }

.orders {
  display: grid;
  gap: 0.5rem;
}

.order {
  display: grid;
  grid-template-columns: 1fr auto;
  gap: 0.1rem 0.5rem;
  height: auto;
  padding: 0.7rem 0.9rem;
  border: 1.5px solid var(--ink);
  background: var(--sheet);
  color: var(--ink);
  text-align: start;
  white-space: normal;
  touch-action: manipulation;
}

.order b { font-size: 1.05rem }
.order small { grid-column: 1; font-weight: 400; color: inherit; opacity: 0.8 }
.order :global(svg) { grid-area: 1 / 2 / 3 }
.order.latest-order { background: var(--ink); color: var(--sheet) }

@media (hover: hover) {
  .order:not([aria-disabled=true]):hover { box-shadow: 3px 3px 0 var(--soft-ink) }
}

.tools {
  display: flex;
  flex-wrap: wrap;
  justify-content: space-between;
}

.tools button { padding-inline: 0.4rem }
.tools [aria-disabled=true] { background: none }

.latest { grid-area: latest }
.goals { grid-area: goals }
.kept { grid-area: kept; margin-top: 0.9rem }

.latest, .goals {
  padding-top: 0.8rem;
  border-top: 1px solid var(--line);
}

.dashboard { grid-area: dashboard; align-self: start }

.measures {
  display: grid;
  grid-template-columns: repeat(3, minmax(0, 1fr));
  gap: clamp(0.25rem, 1vw, 0.75rem);
  border: 0;
  box-shadow: none;
  overflow: visible;
}

.measures :global([role=tab]) {
  display: grid;
  grid-template-columns: minmax(0, 1fr);
  align-items: stretch;
  height: auto;
  margin: 0;
  padding: 0;
  border: 0;
  box-shadow: none;
}

.measures :global(.readout) { padding: 0.5rem clamp(0.3rem, 1vw, 0.75rem) }
.measures :global([aria-selected=false]:not(:hover) .readout) { border-color: var(--line) }

.measures :global([aria-selected=true] .readout) {
  background: color-mix(in srgb, var(--measure) 9%, transparent);
}

.panel {
  display: grid;
  gap: 0.5rem;
  padding: 0.9rem 0 0;
}

.choices {
  display: flex;
  justify-content: space-between;
  align-items: center;
  gap: 0.5rem 1.5rem;
  padding-top: 0.6rem;
  border-top: 1px solid var(--line);
}

.sides { display: grid; gap: 0.35rem }
.sides label { font-size: 0.9rem; font-weight: 400 }

/* These underlines are the key to the strip under the bars. */
.side { border-bottom: 4px solid var(--strip-rest) }
.side.chosen { border-color: var(--strip) }

.follow { flex: none; gap: 0.2rem; font-size: 0.8rem; color: var(--soft-ink) }

@media (width < 60rem) {
  .desk { grid-template: "controls" "dashboard" "latest" "goals" "kept" / minmax(0, 1fr) }
  .orders { grid-template-columns: repeat(3, 1fr) }
}

@media (width < 40rem) {
  .desk { gap: 0.5rem; --chart-height: 14rem }
  .order { display: block; padding-inline: 0.2rem; text-align: center }
  .order b { font-size: 0.92rem }
  .order small, .order :global(svg) { display: none }
  .choices { flex-direction: column; align-items: stretch }
  .sides label { font-size: 0.8rem }
  .follow { grid-template-columns: auto 1fr; align-items: center; gap: 0.75rem }
  .latest { border: 0 }
}
