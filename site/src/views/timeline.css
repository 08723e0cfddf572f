.timeline {
  --scale-width: 3.1rem;
  position: relative;
  overflow: clip;
  border: 1px solid var(--rule);
  border-radius: 10px;
  background: var(--well);
  user-select: none;
}

.track { border-top: 1px solid var(--rule) }
.lane { display: grid; grid-template-columns: var(--head-width) minmax(0, 1fr) }

.lane-head {
  display: grid;
  grid-template-columns: minmax(0, 1fr);
  align-content: center;
  align-items: center;
  gap: 0.15rem;
  padding: 0.25rem 0.75rem;
  border-right: 1px solid var(--rule);
  background: var(--panel);
}

.corner { grid-template-columns: 1fr auto auto; justify-items: start; padding-inline: 0.3rem }
.plot-head { padding-right: var(--scale-width) }
.scroll-bar { display: grid; padding: 0.3rem 0 0.3rem var(--head-width); border-top: 1px solid var(--rule) }
.track-button { flex: 1; min-width: 0 }
.track-button:is(:hover, .selected) { color: var(--tint) }
.volume-now { color: var(--tint); font-size: 1.35rem; font-variant-numeric: tabular-nums }

.playhead { position: absolute; inset: 0 0 0 var(--head-width); pointer-events: none }
.playhead span { position: absolute; inset-block: 0; border-left: 1px solid white }

.playhead span::before {
  content: "";
  position: absolute;
  left: -6.5px;
  border: 6px solid transparent;
  border-top: 9px solid white;
}

#ruler {
  --label-size: 0.72rem;
  position: relative;
  min-height: 2rem;
  overflow: clip;
  background: var(--panel);
  cursor: col-resize;
  touch-action: none;
}

/* A container query can't compare with a variable, but it does measure in its container's font. So
   this font is scaled until one digit of it is as wide as the longest label, and one more for margins. */
.tick {
  position: absolute;
  bottom: 0;
  height: 3px;
  box-shadow: inset 1px 0 #4a5668;
  font-size: calc((var(--longest-label) + 1) * var(--label-size));
  container-type: inline-size;
  pointer-events: none;
}

.tick span {
  position: absolute;
  bottom: 0;
  padding: 0 0 0.15rem 0.3rem;
  border-left: 1px solid #4a5668;
  color: var(--muted-foreground);
  font-size: var(--label-size);
}

@container (width < 1ch) { .tick span { display: none } }

/* With the heads above their lanes, a plot's labels need a margin of their own. */
@media (width < 44rem) {
  .timeline { --head-width: 0px }
  .lane { grid-template-columns: minmax(0, 1fr) var(--scale-width) }
  .lane::after { content: ""; background: var(--panel) }
  .lane-head { grid-column: 1 / -1; grid-auto-flow: column; grid-auto-columns: minmax(0, 1fr); border-right: 0 }
  .plot-head { padding-right: 0.75rem }
  .playhead { right: var(--scale-width) }
}
