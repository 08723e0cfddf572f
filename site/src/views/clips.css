.strip { position: relative; height: clamp(3.5rem, 7.2vh, 5rem); overflow: clip }
.strip p { position: absolute; inset: 0; margin: 0; align-content: center; text-align: center; opacity: 0.6; pointer-events: none }

.clip {
  position: absolute;
  top: 4px;
  height: calc(100% - 8px);
  min-width: 4px;
  padding: 0;
  overflow: clip;
  border: 1px solid color-mix(in srgb, var(--tint) 50%, transparent);
  border-radius: 6px;
  background: color-mix(in srgb, var(--tint) 16%, #10151cd0);
  cursor: grab;
  touch-action: none;
  transition: none;
}

.clip:hover { border-color: var(--tint) }
.clip.masked { border: 1px dashed var(--trouble); background: #5a2027d0 }
.clip.selected { border-color: white; outline: 1px solid white; outline-offset: 0 }

.shows-start::before, .shows-end::after {
  content: "";
  position: absolute;
  inset-block: 0;
  width: min(8px, 25%);
  cursor: ew-resize;
}

.clip::before { left: 0 }
.clip::after { right: 0 }

/* The loudness wraps out of sight when there's only room for the name. */
.caption {
  position: absolute;
  inset: 2px 1px auto 5px;
  display: flex;
  flex-wrap: wrap;
  column-gap: 0.5rem;
  height: 1rem;
  overflow: clip;
  font-size: 0.72rem;
  line-height: 1rem;
  white-space: nowrap;
  pointer-events: none;
}

.caption b { overflow: hidden; font-weight: 400; text-overflow: ellipsis }
.caption small { color: var(--tint); font-size: inherit }

/* The mark keeps its size on a narrow clip, and stays above any clips that overlap this one. */
.clip.has-extra-dip { overflow: visible }

.extra-dip {
  position: absolute;
  bottom: -4px;
  left: calc(50% - 6px);
  z-index: 1;
  width: 12px;
  height: 9px;
  background: #8fd3ff;
  clip-path: polygon(0 0, 100% 0, 50% 100%);
  pointer-events: none;
}

svg { position: absolute; top: 1.5rem; width: 100%; height: calc(100% - 2rem); pointer-events: none }
path { stroke: var(--tint); stroke-width: clamp(1px, 0.17vw, 3px); vector-effect: non-scaling-stroke }
.untouched { opacity: 0.22 }
