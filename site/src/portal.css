.notices {
  display: grid;
  gap: 1.25rem;
}

@media (width >= 48rem) {
  .notices { grid-template-columns: 2fr 3fr }
}

figure { display: grid; grid-template-rows: auto 1fr; gap: 0.5rem }
p, dl, dd { margin: 0 }

.notice {
  overflow: hidden;
  border: 1px solid var(--line);
  border-radius: 10px;
  background: var(--sheet);
}

.masthead {
  display: flex;
  align-items: center;
  gap: 0.6rem;
  padding: 0.75rem clamp(1rem, 2.5vw, 1.75rem);
  background: #1d3c57;
  color: white;
  font-weight: 700;
}

.contents { padding: clamp(1rem, 2.5vw, 1.75rem); font-size: 1.05rem }
h3 { margin-bottom: 1.1rem; font-family: var(--font-sans) }

.boast {
  font: 600 clamp(3rem, 7vw, 5.5rem)/1.1 var(--font-heading);
  color: var(--closed);
}

.kept { margin-top: 1.1rem }
.kept b { font: 600 clamp(1.8rem, 4vw, 2.8rem)/1.1 var(--font-heading); color: var(--closed) }

dl { display: grid; grid-template-columns: 1fr; gap: 1.1rem }
dl div { display: block }
dt { font-size: inherit; font-weight: 700; color: var(--measure) }
