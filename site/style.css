@import "stet/look";

@palette { color: #2dd4bf; gray: cool }

/* These are the styles that several views share. The rest are beside the views. */
:root {
  --font-size: 14px;
  --spacing: 3.5px;
  --desk: #0d1117;
  --panel: #161c25;
  --well: #10151c;
  --rule: #28313e;
  --hand: #ffd84d;
  --trouble: #ff8b8b;
  --head-width: 11.5rem;
}

.kind-voice { --tint: #ffa26b }
.kind-effect { --tint: #b9a0ff }
.kind-music { --tint: #3fdcc6 }

.app { min-height: 100dvh; padding: 0 1rem 1rem; background: var(--desk); outline: none }
.app > main { display: grid; grid-template-columns: minmax(0, 1fr); gap: 0.75rem }

.top-bar {
  display: flex;
  flex-wrap: wrap;
  align-items: center;
  justify-content: space-between;
  gap: 0.5rem 1rem;
  padding-block: 0.6rem;
}

.top-bar h1 { display: flex; align-items: center; gap: 0.5rem; margin: 0; font-size: 1.1rem }
.top-bar h1 svg { color: var(--primary-text) }

.track-name { display: flex; align-items: center; gap: 0.45rem; min-width: 0; font-weight: 600 }
.track-name svg { flex: none; color: var(--tint) }
.track-name span { overflow: hidden; text-overflow: ellipsis; white-space: nowrap }
