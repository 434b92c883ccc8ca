.verdict {
  display: grid;
  gap: 0.5rem;
  justify-items: start;
  align-content: start;
  font: 0.95rem/1.45 var(--font-sans);
}

p { margin: 0 }

.stamp { font-weight: 400 }
.stamp-misleading { color: var(--open); font-weight: 700 }
.stamp-both_better { color: var(--good); font-weight: 700 }

.verdict .stamp {
  padding: 0.25em 0.6em;
  border: 2px solid;
  border-radius: 4px;
  font-size: 0.82rem;
  font-weight: 700;
  letter-spacing: 0.05em;
  text-transform: uppercase;
}

.verdict .stamp-misleading {
  rotate: -2deg;
  animation: stamp 0.25s ease-in;
}

@keyframes stamp {
  from { scale: 1.5; opacity: 0 }
}

@media (prefers-reduced-motion: reduce) {
  .verdict .stamp-misleading { animation: none }
}
