figcaption {
  display: flex;
  flex-wrap: wrap;
  gap: 0.3rem 1.5rem;
  margin: 0;
  font-size: 0.85rem;
}

figcaption span {
  display: flex;
  align-items: center;
  gap: 0.45rem;
  color: var(--measure);
}

.plot {
  position: relative;
  height: clamp(12rem, 24vw, 17rem);
  margin: 1rem 0 2.8rem 1.6rem;
}

.calendar, svg {
  position: absolute;
  width: 100%;
  height: 100%;
}

.calendar { display: flex }
.month { position: relative; flex: 1 }

.month p {
  position: absolute;
  inset: calc(100% + 0.5rem) 0 auto;
  display: grid;
  margin: 0;
  font-size: clamp(0.6rem, 2vw, 0.78rem);
  line-height: 1.3;
  text-align: center;
}

.month small { font-size: inherit; color: var(--soft-ink) }
.swatch { width: 1rem; height: 1rem }

.flagged {
  --stripe: color-mix(in srgb, var(--open) 22%, transparent);
  background: repeating-linear-gradient(135deg, var(--stripe) 0 2px, transparent 2px 6px);
}

path {
  fill: none;
  stroke: var(--measure);
  stroke-width: 2;
  vector-effect: non-scaling-stroke;
}

/* Each measure has its own shape, for those who can't tell the colors apart. */
.dot { width: 10px; height: 10px; background: var(--measure) }
.line .dot { position: absolute; z-index: 1; translate: -50% 50% }
.measure-headline .dot { border-radius: 50% }

.measure-eventual .dot {
  width: 13px;
  height: 13px;
  clip-path: polygon(50% 0, 100% 50%, 50% 100%, 0 50%);
}

/* A floor is an arrow that stands on its figure and points up. */
.measure-eventual .dot.floor {
  height: 18px;
  clip-path: polygon(50% 0, 100% 45%, 60% 45%, 60% 88%, 100% 88%, 100% 100%, 0 100%, 0 88%, 40% 88%, 40% 45%, 0 45%);
}

.line .dot.floor { translate: -50% 0 }

@media (width < 44rem) {
  .month small { font-size: 0 }
  .month small::first-letter { font-size: 0.65rem; text-transform: uppercase }
}
