@import "stet/look";

@palette { color: #2dd4bf; gray: cool }

/* These are the styles that several views share. The rest are beside the views. */
:root {
  --font-size: 14px;
  --spacing: 3.5px;
  --desk: #0d1117;
  --panel: #161c25;
  --well: #10151c;
  --rule: #28313e;
  --hand: #ffd84d;
  --trouble: #ff8b8b;
  --head-width: 11.5rem;
}

.kind-voice { --tint: #ffa26b }
.kind-effect { --tint: #b9a0ff }
.kind-music { --tint: #3fdcc6 }

.app { min-height: 100dvh; padding: 0 1rem 1rem; background: var(--desk); outline: none }
.app > main { display: grid; grid-template-columns: minmax(0, 1fr); gap: 0.75rem }
.file-target { display: block; padding: 0; border: 0; background: none; color: inherit; text-align: start }
.file-target.dropping { outline: 2px dashed var(--primary-text) }

.top-bar {
  display: flex;
  flex-wrap: wrap;
  align-items: center;
  justify-content: space-between;
  gap: 0.5rem 1rem;
  padding-block: 0.6rem;
}

.top-bar h1 { display: flex; align-items: center; gap: 0.5rem; margin: 0; font-size: 1.1rem }
.top-bar h1 svg { color: var(--primary-text) }

.track-name { display: flex; align-items: center; gap: 0.45rem; min-width: 0; font-weight: 600 }
.track-name svg { flex: none; color: var(--tint) }
.track-name span { overflow: hidden; text-overflow: ellipsis; white-space: nowrap }

.buttons { display: flex; align-items: center; gap: 0.3rem }
.reading { font-variant-numeric: tabular-nums; text-align: end; white-space: nowrap }

.panels { display: grid; grid-template-columns: 1fr 1.2fr 1.05fr 1.05fr; gap: 0.75rem }

.panel {
  display: flex;
  flex-direction: column;
  gap: 0.5rem;
  min-width: 0;
  padding: 0.65rem 0.9rem 0.8rem;
  border: 1px solid var(--rule);
  border-radius: 10px;
  background: var(--panel);
}

.panel h2 {
  display: flex;
  align-items: center;
  gap: 0.5rem;
  min-height: 2rem;
  margin: 0;
  font-size: 0.95rem;
  white-space: nowrap;
}

.panel h2 select { width: auto; min-width: 0; font: inherit }
.panel h2 :is(.badge, .buttons) { margin-inline-start: auto }
.panel > p { margin: auto 0 0; color: var(--muted-foreground); font-size: 0.78rem; overflow-wrap: anywhere }

.setting {
  display: grid;
  grid-template-columns: 4.6rem minmax(0, 1fr) 2.8rem;
  align-items: center;
  gap: 0.5rem;
  min-height: 1.7rem;
}

.setting:has(label) { grid-template-columns: 7rem minmax(0, 1fr) 3.8rem }
.setting label { display: flex; align-items: center; gap: 0.5rem }
.setting label .track-name { font-weight: 400 }
.setting input { margin: 0 }

.fields { display: flex; flex-wrap: wrap; gap: 0.5rem }
.fields label { flex: 1 1 40%; gap: 0.15rem; min-width: 0; font-size: 0.75rem; white-space: nowrap }
.fields .name-field { flex-basis: 100% }
.fields input { width: 100%; min-width: 0; font-size: 0.875rem }

.tips { display: grid; gap: 0.6rem; margin: 0; padding: 0; color: var(--muted-foreground); list-style: none }
.tips b { color: var(--foreground); font-weight: 500 }

dialog.roomy { width: min(52rem, 100vw - 1.5rem); max-width: none }
dialog.roomy .tips { align-content: start; gap: 1.1rem; padding-inline-end: 1rem }
dialog.roomy header { display: flex; align-items: center; justify-content: space-between }
dialog.roomy h2 { margin: 0 }

@media (width < 72rem) { .panels { grid-template-columns: 1fr 1fr } }
@media (width < 44rem) { .panels { grid-template-columns: 1fr } }
