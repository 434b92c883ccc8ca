.inspector {
  container-type: inline-size;
  position: absolute;
  inset: 0;
  cursor: crosshair;
  touch-action: pan-y pinch-zoom;
}

.pointer {
  position: absolute;
  top: 0;
  margin-left: -0.5px;
  border-left: 1px solid var(--ink);
  pointer-events: none;
}

.pointer::after {
  content: "";
  position: absolute;
  inset: auto auto -3px -4px;
  width: 7px;
  height: 7px;
  border-radius: 50%;
  background: var(--ink);
}

.callout {
  position: absolute;
  left: -1px;
  display: grid;
  gap: 0.15em;
  width: min(14rem, 50cqw);
  padding: 0.5em 0.7em;
  border: 1px solid var(--ink);
  background: var(--sheet);
  font: clamp(0.7rem, 2.8vw, 0.85rem)/1.3 var(--font-sans);
}

.leftward { left: auto; right: 0 }
.outcome { color: var(--closed) }
.open .outcome { color: var(--open) }
.standing { font-weight: 700 }
