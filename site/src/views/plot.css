.plot { position: relative; height: clamp(9rem, 24vh, 17rem); cursor: crosshair }
.plot > svg { position: absolute; inset: 0; width: 100%; height: 100%; pointer-events: none }

polyline { fill: none; stroke-linejoin: round; vector-effect: non-scaling-stroke }
.volume { stroke: var(--tint); stroke-width: 2.5 }
.by-hand { stroke: var(--hand); stroke-width: 1.25; stroke-dasharray: 4 4 }
.dips { fill: var(--tint); opacity: 0.17 }

.grid-line {
  position: absolute;
  inset-inline: 0;
  border-top: 1px solid var(--rule);
  color: var(--muted-foreground);
  font-size: 0.66rem;
  pointer-events: none;
}

/* The labels stand beside the plot, beyond the reach of a point on its edge. */
.grid-line span { position: absolute; right: 100%; margin-inline: 12px; white-space: nowrap; translate: 0 -50% }
@media (width < 44rem) { .grid-line span { right: auto; left: 100% } }

.bridged, .key-bridged { background: repeating-linear-gradient(135deg, #ffa26b55 0 1.5px, #ffa26b10 1.5px 6px) }
.bridged { position: absolute; inset-block: 0; pointer-events: none }

.handle {
  position: absolute;
  z-index: 1;
  width: 22px;
  height: 22px;
  min-width: 0;
  min-height: 0;
  padding: 0;
  border-radius: 50%;
  cursor: grab;
  touch-action: none;
  transition: none;
  translate: -50% -50%;
}

.handle::before {
  content: "";
  position: absolute;
  inset: 6px;
  background: var(--hand);
  box-shadow: 0 0 0 2px var(--well);
  rotate: 45deg;
}

.handle.selected { outline: 2px solid white; outline-offset: 0 }

.legend {
  display: flex;
  flex-wrap: wrap;
  gap: 0.15rem 1rem;
  margin: 0;
  padding: 0;
  color: var(--muted-foreground);
  font-size: 0.75rem;
}

.legend li { display: flex; align-items: center; gap: 0.5rem; margin: 0 }
.legend i { width: 14px; height: 12px }
.legend .key-volume { height: 3px; background: var(--tint) }
.legend .key-dips { background: var(--tint); opacity: 0.3 }
.legend .key-hand { width: 8px; height: 8px; margin: 3px; background: var(--hand); rotate: 45deg }
