.transport { display: flex; flex: 0 1 31rem; align-items: center; gap: 0.5rem }
.play { min-width: 5.8rem }
.clock { padding-inline: 0.4rem; font-size: 1.25rem; font-variant-numeric: tabular-nums }
.total { display: flex; flex: 1; align-items: center; gap: 0.4rem }
.total, .meter { color: var(--muted-foreground); font-size: 0.72rem }

.meter { display: grid; flex: 1; grid-template-columns: 1fr 3.2rem; align-items: center; gap: 0.3rem }
.meter.too-loud { color: var(--trouble); font-weight: 700 }

.lamps {
  display: flex;
  justify-content: end;
  height: 7px;
  background: linear-gradient(90deg, var(--tint, #6ee7a0) 80%, var(--hand) 80% 95%, var(--trouble) 95%);
  mask: repeating-linear-gradient(90deg, black 0 3px, transparent 3px 4px);
}

.total .lamps { height: 12px }
.lamps span { background: #2b3442 }
