.pile {
  display: grid;
  grid-template: minmax(0, 1fr) 1.3rem / minmax(0, 1fr);
  height: var(--chart-height, 20rem);
  padding: 0.5rem 0 0 1.6rem;
}

.plot {
  container-type: size;
  position: relative;
  border-bottom: 1px solid var(--soft-ink);
}

svg {
  position: absolute;
  width: 100%;
  height: 100%;
}

.bar { fill: var(--closed) }
.open .bar { fill: var(--open) }

.stripes { stroke: var(--late); stroke-width: 0.74 }

.trail {
  stroke: var(--open);
  stroke-width: 1.5;
  stroke-dasharray: 0 2.5 1.5 0;
  vector-effect: non-scaling-stroke;
}

.highlight {
  fill: var(--highlighter);
  shape-rendering: crispEdges;
}

.has-lens .column:not(.highlighted) { fill-opacity: 0.26; stroke-opacity: 0.26 }

/* The strip tells the two groups apart even where their bars are a pixel high, so neither has to
   fade far. */
.desk-chart { row-gap: calc(var(--chart-height) * 0.055) }
.desk-chart svg { overflow: visible }
.desk-chart .column:not(.highlighted) { fill-opacity: 0.62; stroke-opacity: 0.62 }
.strip { fill: var(--strip-rest); fill-opacity: 1; shape-rendering: crispEdges }
.highlighted .strip { fill: var(--strip) }

.level {
  position: absolute;
  inset-inline: 0;
  margin-bottom: -1px;
  border-top: 2px solid var(--measure);
  background: var(--sheet);
  box-shadow: 0 1px var(--sheet), 0 -1px var(--sheet);
  pointer-events: none;
}

/* A solid line would hide the short bars that a low headline counts. */
.desk-chart .level { border-top-width: 1px; margin-bottom: 0; background: none; box-shadow: none }

.level.floor { border-top-style: dashed }

.promise-line {
  position: absolute;
  inset-inline: 0;
  margin-bottom: -1px;
  border-top: 2px solid var(--ink);
  box-shadow: 0 1px var(--sheet), 0 -1px var(--sheet);
  pointer-events: none;
}

/* Bars can cross a line almost anywhere, so its label is in a margin beside them. The story keeps
   its margin while it has no line, so that its bars stay still. */
.story-chart, .desk-chart { padding-right: 3.9rem }

.level span, .promise-line span {
  position: absolute;
  left: calc(100% + 0.35rem);
  width: 3.55rem;
  translate: 0 -50%;
  font: 700 0.8rem/1.1 var(--font-sans);
}

/* The promise's label reaches 1.1em each side of its line, and the measure's stays beyond that. */
.level span { color: var(--measure) }
.level .over-promise { translate: 0 min(-50%, var(--down-to-promise) - 1.6em - 100%) }
.level .under-promise { translate: 0 max(-50%, var(--down-to-promise) + 1.6em) }

.promise-key {
  display: flex;
  flex-wrap: wrap;
  gap: 0 0.8em;
  font: clamp(0.75rem, 3vw, 0.875rem)/1.4 var(--font-sans);
}

.promise-key p { margin: 0 }
.promise-line-key { display: none; font-weight: 700 }

.promise-line-key::before {
  content: "";
  display: inline-block;
  width: 1em;
  margin-right: 0.4em;
  border-top: 2px solid var(--ink);
  vertical-align: middle;
}

/* A phone's bars have no width to spare, so there the promise's label is in the key. The measure's is
   left off, as its figure stands above the chart. */
@media (width < 40rem) {
  .story-chart, .desk-chart { padding-right: 0 }
  .level span, .promise-line span { display: none }
  .promise-line-key { display: block }
}

.sample {
  display: inline-block;
  width: 0.4em;
  height: 14px;
  margin-right: 0.15em;
  vertical-align: -3px;
  forced-color-adjust: none;
  background: repeating-linear-gradient(var(--late) 0 2px, transparent 2px 6px) var(--closed);
}

.sample.open { margin-right: 0.4em; background-color: var(--open) }

.months { display: flex }

.month {
  container-type: inline-size;
  flex: none;
  overflow: hidden;
  border-left: 1px solid var(--soft-ink);
  font: 0.72rem/1.3rem var(--font-sans);
  color: var(--soft-ink);
  text-align: center;
}

/* A month that's too narrow for its name shows its initial. */
@container (width < 1.5rem) {
  .month span { display: block; font-size: 0 }
  .month span::first-letter { font-size: 0.68rem }
}

.ledger {
  margin: 0;
  font: clamp(0.75rem, 3vw, 0.875rem)/1.4 var(--font-sans);
  font-variant-numeric: tabular-nums;
}

.closed-count { color: var(--closed) }
.open-count { color: var(--open) }

.ledger span { white-space: nowrap }

.ledger span::before {
  content: "";
  display: inline-block;
  width: 0.3em;
  height: 0.8em;
  margin-right: 0.3em;
  background: currentColor;
}
