# Music Under Speech

A volume automation editor for video makers. It lowers music around speech, bridges short pauses, and keeps your own adjustments when the narration moves. It's one web page with no server, written in Stet. Stet's pages are experimental, and this one has been tried only in Chromium.

## Using it

It opens on a short example, and keeps your work in the browser. There's no audio to upload, since a clip is just its times and a loudness that you type.

- **Arrange the clips.** Drag one to move it, or its edge to trim it. With Shift, all the later clips of its kind come along. Double-click a gap to add one, and select one to type its numbers.
- **Say what gives way to what.** Any track can give way to any other, each by its own depth. Set its fades and its hold.
- **Add your own touches.** Double-click a volume plot to place a point. The dashed line through your points is added to the dips.
- **Play it,** as meters and simple tones. The speech check lists each line that's less than 10 dB above a music track, and offers a deeper dip.
- **Export** the combined points as CSV or JSON, with seconds, frames, decibels and gain.

Help lists the keys, and Project saves your work as a file.

## The rules

### Splitting a clip never changes the music

Clips on one track that touch or overlap are one unbroken *passage*, whatever their loudness. A gap of even a millisecond breaks it. A pause begins only where a passage ends, and ends only where a passage starts, so an edge of a clip inside a passage does neither. That goes for the curve, the hatching, the count of pauses, the preview and the export. The clips themselves stay separate, each with its own name, loudness and speech check.

**Proved,** for every project: splitting a clip changes no track's final curve, and none of its bridged pauses.

**Only tested:** that the export, which is written from those curves, stays the same too.

### Music never rises during a pause shorter than the hold

A pause lasts from the end of one passage that the track gives way to until the start of another. They may be on different tracks, and other passages may sound in between. One that's exactly as long as the hold isn't bridged. Bridged pauses that touch or overlap are hatched and counted as one.

Where your own line climbs during such a pause, your points stay where they are, but the rise waits until the pause ends, and catches up over one fade. To swell in that pause, shorten the hold.

**Proved,** for every project:
- No part of a track's final curve goes up during such a pause, whatever was drawn by hand.
- A track's bridged pauses cover every moment of such a pause, and no other. Hatching and counting them are only tested.

### Two overlapping voices cause the deeper of their dips, never the sum

**Proved:**
- At every moment the dip is that of the deepest single passage. With just two passages, it's exactly the deeper of their depths wherever they overlap.
- Each point of the final curve is your line less that dip. It may be lower only in a short pause or the fade after one, by the rule above.
- Without points of your own, no point is lower than the deepest passage alone would take it.

**Only tested:** that the curve has a point at every corner, so that the lines between its points are right too. That's compared with a slow model on generated scenes. The shape of a fade, the height of your line, and that a track gives way only to those that are ticked are also only tested.

### Recalculating the dips never moves or deletes a point placed by hand

The dips are never stored. They're worked out from the project, by code that can only read it.

**Proved:**
- No edit of a clip, a depth or a timing changes any of your points. Adding, moving or deleting one leaves the others alone, and deleting a track takes only its own.
- Each of your points has a point in the final curve at the very same time.

### The rest is only tested

That's the drawing, which edit each control makes, Undo, saving, the meters, the speech check, and writing the curve to a file. Tests check how strong the tones are that go to Web Audio, but nobody has listened to them. The proofs are about calls that return, so they don't rule out a panic.

## Limits

A timeline holds ten hours, to the millisecond. A dip goes to −40 dB, and a point from −60 to +12 dB. Where clips on one track overlap, the loudest is the one that's heard. A clip causes its dip however quiet it is. The bars in a clip follow its level, but their roughness is decoration. The ruler shows a label whole or not at all, so a narrow one may label only every second or fourth tick. A plot's labels stand beside it, where nothing is drawn over them.

## The code

    stet run --watch    # serves it at http://127.0.0.1:8080
    stet test           # needs Node 22.15 or later, and Chromium
    stet prove
    stet release        # writes the site to site/dist

In site/src, rules/ has the plain functions and their claims, state/ has the vars, and views/ has the markup. Start at rules/mix.stet, which turns the passages into dips, and rules/volume.stet, which makes the curve.

The page uses Stet's look, icons, data table, undo, uploads, dialogs, menus, toasts, tooltips and shortcuts, and extra/sortable's dragging. It leaves these parts:
- extra/zoomable scales a picture both ways, and a timeline zooms only in time.
- extra/sortable's lists aren't needed, since tracks are grouped by kind, and their order changes nothing in the mix.
- The combobox's MultiSelect would choose what a track gives way to, but each choice needs its own slider, so they're rows with checkboxes.
- extra/panes and tabs would hide part of the page, and the settings are meant to be seen with the curve that they change.
