@import "stet/look";

@palette { color: #27577f; gray: warm; buttons: ink }

:root {
  --font-sans: "Helvetica Neue", Helvetica, Arial, sans-serif;
  --font-heading: "Iowan Old Style", Charter, "Palatino Linotype", Georgia, "Liberation Serif", serif;
  --radius: 6px;

  --paper: light-dark(#faf6ee, #17181b);
  --sheet: light-dark(#fffefb, #202226);
  --ink: light-dark(#1f2226, #ece8df);
  --soft-ink: light-dark(#615e57, #aaa69c);
  --line: light-dark(#e0d9ca, #393b40);
  --highlighter: light-dark(#fdf3c8, #393623);
  --strip: light-dark(#f3c738, #e8c552);
  --strip-rest: light-dark(#55524b, #62666e);
  --late: light-dark(#08090b, #ffffff);
  --good: light-dark(#27693f, #7fce9b);

  /* The headline has the color of closed cases, and the open age that of open ones. */
  --closed: light-dark(#27577f, #82b4de);
  --open: light-dark(#c63f17, #ff8a5e);
  --cohort: light-dark(#7a3d96, #d0a0ea);
}

.measure-headline { --measure: var(--closed) }
.measure-open_age { --measure: var(--open) }
.measure-eventual { --measure: var(--cohort) }

html, body {
  background: var(--paper);
  color: var(--ink);
}

main {
  max-width: 84rem;
  margin-inline: auto;
  padding-inline: clamp(1rem, 3.5vw, 3rem);
}

h1, h2, h3 {
  font-family: var(--font-heading);
  font-weight: 600;
  line-height: 1.1;
  letter-spacing: -0.015em;
  text-wrap: balance;
}

h2 { font-size: clamp(1.75rem, 4vw, 2.6rem) }
h3 { font-size: 1.45rem }

figure { margin: 0 }

.sheet {
  background: var(--sheet);
  border: 1px solid var(--line);
  border-radius: 10px;
  padding: clamp(0.75rem, 2vw, 1.4rem);
}

.kicker {
  margin: 0;
  font: 700 0.75rem/1.4 var(--font-sans);
  letter-spacing: 0.09em;
  text-transform: uppercase;
  color: var(--soft-ink);
}

.readouts {
  display: grid;
  grid-template-columns: repeat(3, minmax(0, 1fr));
  gap: clamp(0.4rem, 2vw, 1.5rem);
}

.dateline {
  display: flex;
  flex-wrap: wrap;
  justify-content: space-between;
  align-items: baseline;
  gap: 0 1rem;
}

.marked {
  background: var(--highlighter);
  padding: 0.1em 0.2em;
  margin-inline: -0.2em -0.1em;
}

@media (width < 40rem) {
  .dateline { flex-direction: column }
}

.prose {
  display: grid;
  align-content: start;
  gap: 0.9rem;
  max-width: 40rem;
  font: clamp(1.06rem, 1.6vw, 1.22rem)/1.5 var(--font-heading);
}

.prose > * { margin: 0 }
.lead { font-size: 1.15em; line-height: 1.4 }
.aside { font: 0.9rem/1.5 var(--font-sans); color: var(--soft-ink) }
.quote { color: var(--measure); white-space: nowrap }

.tip { white-space: pre-line }
.tip::first-line { font-weight: 700 }
.tip.tapped { pointer-events: none }

.chapter {
  display: grid;
  grid-template-columns: minmax(0, 1fr);
  gap: 1.75rem;
  margin-top: clamp(3rem, 7vw, 5.5rem);
  padding-top: 1.5rem;
  border-top: 2px solid var(--ink);
}
