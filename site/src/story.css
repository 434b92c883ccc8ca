.story {
  --stage-height: min(88svh, 46rem);
  --chart-height: 100%;
  display: grid;
  grid-template: "opening stage" auto "passages stage" auto / minmax(0, 1fr) minmax(0, 2fr);
  column-gap: clamp(1.5rem, 4vw, 3.5rem);
}

.story header {
  grid-area: opening;
  align-content: center;
  min-height: 92svh;
}

header :global(h1) {
  font-size: clamp(2.5rem, 5.2vw, 4.4rem);
  line-height: 0.98;
}

.passages { grid-area: passages }

/* This has to reach past story.stet's reading line, or the next passage would take the chart from
   one that's wholly in view. It's also more than Page Down moves, so that skips none. */
.passage {
  min-height: 88svh;
  transition: opacity 0.3s;
}

.passage:not(.current) { opacity: 0.5 }
.passage :global(h2) { font-size: clamp(1.35rem, 2.4vw, 1.9rem) }

.stage {
  grid-area: stage;
  position: sticky;
  top: calc((100svh - var(--stage-height)) / 2);
  z-index: 1;
  display: grid;
  grid-template: auto auto minmax(0, 1fr) auto / minmax(0, 1fr);
  gap: min(1rem, 1.8svh);
  height: var(--stage-height);
}

.readouts > div { transition: opacity 0.3s, filter 0.3s }
.resting { filter: grayscale(1); opacity: 0.55 }

figcaption {
  margin: 0;
  font-size: clamp(0.75rem, 3vw, 0.95rem);
  line-height: 1.3;
  color: var(--ink);
}

/* On an upright phone, the passages slide under a chart that's pinned to the top. */
@media (width < 60rem) and (orientation: portrait) {
  .story { --stage-height: 50svh; display: block }
  .story header { min-height: 0; padding-block: 2rem 1.5rem }
  .stage { top: 0; gap: 0.3rem; margin-inline: -1rem; border-radius: 0; border-inline: 0 }
  .passages { padding-top: 6svh }
  .passage { min-height: 52svh; padding-bottom: 3rem }
}

/* On a phone that's on its side, or far zoomed in, the words shrink to leave the bars room. */
@media (height < 26rem) and (orientation: landscape) {
  .story { --stage-height: 100svh; column-gap: 2.5vw }
  .story :global(.quote) { white-space: normal }
  header :global(h1) { font-size: min(2.5rem, 7.5vw) }
  .passage { min-height: var(--stage-height); padding-bottom: 2rem }
  .passage :global(h2) { font-size: min(1.35rem, 5vw) }
  .prose { overflow-wrap: anywhere }

  .stage { gap: 0.2rem; padding: 0.4rem 0.5rem }
  .stage :global(.figure) { --size: min(1.4rem, 4vw); font-size: min(0.8rem, 2.9vw) }

  figcaption, .today, .stage :global(.name), .stage :global(.ledger), .stage :global(.callout) {
    font-size: min(0.7rem, 2.9vw);
  }
}
