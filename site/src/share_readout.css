.share {
  display: grid;
  align-content: start;
  gap: 0;
  padding-top: 0.5rem;
  border-top: 3px solid var(--measure);
  color: var(--measure);
}

dt { font: 700 clamp(0.8rem, 2.9vw, 0.9rem)/1.25 var(--font-sans); color: inherit }
dd { margin: 0 }

.amount { font: clamp(0.85rem, 1.5vw, 1rem)/1 var(--font-heading) }

/* The empty piece keeps the line's height while there's no number on it. */
.amount b, .amount::before {
  font-size: clamp(1.4rem, 2.4vw, 2rem);
  font-weight: 600;
  line-height: 1.2;
  font-variant-numeric: lining-nums tabular-nums;
}

.amount::before { content: "" }
.whom { font-size: 0.8rem; line-height: 1.3; color: var(--soft-ink) }
