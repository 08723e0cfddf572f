# Music Under Speech

A volume automation editor for video makers. It lowers music around speech, bridges short pauses, and keeps your own adjustments when the narration moves. It's one web page with no server, written in Stet. Stet's pages are experimental, and this one has been tried only in Chromium.

## Using it

It opens on a short example, and keeps your work in the browser. There's no audio to upload, since a clip is just its times and a loudness that you type.

- **Arrange the clips.** Drag one to move it, or its edge to trim it. With Shift, all the later clips of its kind come along. Double-click a gap to add one, and select one to type its numbers.
- **Or import your narration.** Select a voice track, and choose Import subtitles. Do it again after a recut.
- **Say what gives way to what.** Any track can give way to any other, each by its own depth. Set its fades and its hold.
- **Add your own touches.** Double-click a volume plot to place a point. The dashed line through your points is added to the dips. Within 6 pixels of the curve, in any direction, the point goes on that line, so the volume stays as it is.
- **Play it,** as meters and simple tones. The speech check lists each line that's less than 10 dB above a music track, and offers a deeper dip.
- **Dip further for one quiet line.** Select its clip, and type an "Extra dip (dB)".
- **Export** the combined points as CSV or JSON, with seconds, frames, decibels and gain.

Help lists all the keys, and there are none for a drag with Shift or for unselecting. E goes to the selection's fields, and Left and Right move the playhead unless a clip or a point is selected. Once what was selected has been deleted or undone, nothing is selected, until Undo or Redo brings it back. Tab selects each clip and point that it reaches, but coming back from another tab, window or dialog selects nothing new.

Delete, Backspace, S, D and the arrows change the selection only while the focus is in the timeline or the Selection panel, on Play, Back to the start, Undo or Redo, on a line's name in the speech check, or on no control. Anywhere else they're left to the control, and Up and Down can scroll. The dip settings keep the focus after a click between their controls too. A click or a touch in the timeline makes the keys work again, and saves an entry that's being typed.

A double click on a dialog's button or a menu's item does just what one click does. One on a plot or in a gap counts only if both its clicks landed there.

Project saves your work as a file. Undo keeps 200 steps, until you leave or another tab changes the project. The keys for Undo and Redo work in the Selection panel's fields too. Partway through typing, they take back or bring back all that's been typed, and nothing else. Once it's taken back, Undo goes on to the project. The browser's own Undo and Redo, as in its Edit menu, do nothing to those fields. An edit is turned down, with a notice, if another tab has saved something that this one hasn't shown yet.

If a change can't be saved, as when storage is full, the page keeps it and says so. The browser then asks before you reload or leave, until a later save succeeds or you undo all that's unsaved. Otherwise it never asks. If another tab saves meanwhile, this one's saves go on failing, so as not to erase that work. Save its project to a file, and reload.

### An extra dip for one clip

Every clip has an extra dip, from 0 to 40 dB. It starts at 0, as it does in a project that was saved before there was one. Each track that gives way to the clip's track dips for that clip by its usual depth plus the extra, to 40 dB at most, with its usual fades. Any other track is left alone, and the depth sliders don't move.

If the clip ends a passage and a short pause follows, the extra dip is held through it, like the rest of the dip. If it ends in the middle of a passage, the track fades up from there to its usual depth. Where clips overlap, the deepest counts, so extra dips never add up either.

It stays with its clip through a move or a trim, and a duplicate and both parts of a split have it too. A clip that has one is marked with a small blue triangle in the timeline, however narrow it is.

The speech check judges the new curve. Its offer still sets the whole track's depth, and doesn't count on any extra dip in the music. A voice that gives way to a clip with an extra dip is lowered like any track, so its own lines may need a deeper offer.

### Importing subtitles

The file is SRT or WebVTT, in UTF-8. Each cue becomes one clip, at its exact times, named by its text without tags. A cue is skipped if it has no length, or if its name is empty, begins with ♪, or is just one phrase in square brackets.

A cue goes to the selected track, unless it has a voice tag such as `<v Skipper>`. Then it goes to the first voice track of that name, ignoring case, which is made if there's none. A track that gets any cue loses all its old clips, and keeps its settings and points.

Your typed loudness and extra dip survive. Among a track's clips of exactly the same name, in order of start, the first new one takes both from the first old one, the second from the second, and so on. Those that start together go in order of end. Any other gets −16 dB and no extra dip.

A dialog first says what each track will lose and get. Its shift is rounded to the millisecond and added to every time, and has to leave every clip within the ten hours. The import is one step for Undo, or none if it would change nothing.

The whole file is refused if it isn't subtitles or has no speech, or at the first cue whose times can't be read or that ends before it starts, even one that would be skipped. A time needs three digits of milliseconds, and minutes and seconds under 60. Text that stands alone after an empty line counts as a cue whose times can't be read, so that no speech is dropped unnoticed.

## The rules

A track's *final curve* is the volume that's plotted, played and exported. *Your line* is the dashed one through your own points, or 0 dB if you've placed none. The *planned level* is your line less the deepest dip at that moment.

The proofs are about the curves and lists that the page works out. Drawing them is only tested. Levels between a curve's points hold to within 0.01 dB, because of rounding, but that music never rises in a short pause is exact.

### Splitting a clip never changes the music

Clips on one track that touch or overlap are one unbroken *passage*, whatever their loudness or extra dips. A gap of even a millisecond breaks it. A pause begins only where a passage ends, and ends only where a passage starts, so an edge of a clip inside a passage does neither. That goes for the curve, the hatching, the count of pauses, the preview and the export. The clips themselves stay separate, each with its own name, loudness, extra dip and speech check.

**Proved,** for every project: splitting a clip changes no track's final curve, and none of its bridged pauses.

**Only tested:** that the export, which is written from those curves, stays the same too.

### Music never rises during a pause shorter than the hold

A pause lasts from the end of one passage that the track gives way to until the start of another. They may be on different tracks, and other tracks may sound in between. But a pause ends, at the latest, when the track that fell silent sounds again. A *short pause* is one that's shorter than the hold, and it's bridged. One that's exactly as long isn't. Bridged pauses that touch or overlap are hatched and counted as one.

Where your own line climbs during a short pause, your points stay where they are, but the rise waits until the pause ends, and catches up over one fade. A climb after the pause doesn't wait. If your line falls meanwhile, the track follows it down from where they meet. To swell in that pause, shorten the hold.

A *wait* is a short pause and the fade after it, or an unbroken run of those. One speaker's pauses never overlap, so the track can rise during each line, however brisk the speech is. **But a quick exchange between two speakers can still hold it down, with no limit.** Where each line and the gaps on both sides of it together take less than the hold, each speaker talks through the other's pause. The track then can't rise until the exchange ends, so a deeper dip, an extra dip or a low point of yours can hold it down for minutes.

**Proved,** for every project:
- A track's final curve never goes up during a short pause, whatever was drawn by hand.
- Through the pause, it stays down by at least the depth of the passage that began it, with the extra dip of any clip that ended that passage.
- In a wait, it goes no lower than the lowest planned level of that whole wait.
- From one of its points to a later one, it drops further below the planned level only if there's a short pause between them.
- A track's bridged pauses cover every moment of its short pauses, and nothing else. So none takes in speech on the track whose passage began it.

**Only tested:** that a rise catches up steadily over its fade, and that a track that's held back doesn't fall early, both against a slow model of a fader. So are the hatching and counting of pauses.

### Two overlapping voices cause the deeper of their dips, never the sum

**Proved,** for every project and every millisecond:
- A track is below your line by at least the whole depth throughout each clip that it gives way to, and by at least a straight fade before and after it. It's never above your line.
- Outside a wait, it's down by no more than the deepest single clip that's sounding or fading asks for, extra dip included. Clips on tracks that aren't ticked don't count. In a wait it may be lower, as described above.
- Between the fades of a silence that's at least as long as the hold, it's back on your line.

**Proved** exactly, of the curve's points:
- Each is at the planned level, and may be lower only in a wait.
- Without points of your own, none is lower than that track's deepest single dip anywhere in the film.

**Only tested:** that between its points a fade goes no lower than it should, which takes a point wherever two fades cross, to the millisecond. That's compared with a slow model on generated scenes.

### An extra dip lowers only what gives way to its clip

**Proved,** for every project:
- Throughout a clip, each track that gives way to it is below your line by at least its depth plus the clip's extra dip, or by 40 dB if that's less, and by at least a straight fade before and after it.
- Changing a clip's extra dip changes neither the curves nor the bridged pauses of a track that doesn't give way to the clip's track. It changes no other clip, no track's settings and none of your points.
- With every extra dip at 0, the curves are made from the passages' dips alone.

Outside a wait, an extra dip is proved to end when its clip's fade does. In a wait, it can last under later lines.

**Only tested:** that with every extra dip at 0, the curves, warnings and export are just what they were before there were extra dips, on the example and, with the usual hold, a two-hour film. So are the field, the mark, Undo, saving, and opening an earlier project.

### Recalculating the dips never moves or deletes a point placed by hand

The dips are never stored. They're worked out from the project, by code that can only read it.

**Proved:**
- Only six edits can change your points: placing a point, dragging one, typing in its fields, nudging it, deleting it and deleting its track. The last three happen only to what's selected.
- No edit but Delete removes a point or a track, whatever is selected.
- Adding, moving or deleting a point leaves the others alone, and deleting a track takes only its own. A point goes where it's moved, unless another is at that time.
- A track's dashed line runs straight through all of its own points, and has no others.
- Each of your points has a point in the final curve at the very same time, and a row in the export that's marked as yours.

The first two rest on Stet's experimental model of a page. They don't cover Undo, Redo, starting from another project or another tab's save, each of which replaces the whole project.

**Only tested:**
- That what's selected is what you chose, even after a visit to another tab, and that those six controls make the edit that they should.
- That a double click places a point only where it was aimed at a plot, and that one on the curve leaves the volume as it is. Beside a corner where two lines meet, it can shift the curve by a millisecond or two's worth of their slope.
- Which command each key and button gives, and that only Undo and Redo go through the history.
- That keys reach the selection only from the places listed above, and never from the dip settings.
- That saving, opening, Undo and a second tab keep your points.

### Arranging a clip changes only its times, and leaves the others alone

**Proved,** for every project:
- Both parts of a split clip, and a duplicate, have the original's track, name, loudness and extra dip. The parts meet at the cut, which is refused only if one would be under 0.1 s. A duplicate is as long as its original and starts where that ends, or earlier if it would run off the timeline.
- A move takes the clip as far as it's asked to, or until it reaches an end of the timeline. With Shift, the clips of its kind that start no earlier go just as far, and all stop together.
- A trim moves one edge as far as it's asked to, but not off the timeline, and doesn't shorten a clip to under 0.1 s.
- A new clip is on the track and at the time that were asked for, or earlier if it would run off the timeline. It has its kind's usual length and loudness, no extra dip, and a name of its own.
- None of these changes any other clip, a track or a point. A clip that's moved or trimmed keeps its track, name, loudness and extra dip.

**Only tested:** which clip, time and distance each control asks for.

### An import gives each cue one clip, and leaves the rest alone

**Proved,** for every project, the cues that were read from the file, and any shift that fits:
- It changes none of your points, no track's name or timing, and no depth between tracks that were there. A track that gets no cue has just the clips that it had.
- A track that gets cues has exactly one clip for each, with its name and its shifted times, and no others. A cue with a speaker goes to a voice track of that name, and any other to the selected track.
- Importing the same cues again, with the same track and shift, changes nothing.
- Reading a file saves nothing, so one that's refused changes nothing.

**Only tested:** reading the file into cues, which includes finding all its speech, and what's skipped or refused. So are which shifts fit, that the first track of a name is the one chosen, the dialog, Undo and saving. Each clip's loudness and extra dip, how a new track is set up and the dialog's figures are compared with a slow model.

### The export is the final curve

Two points can share a frame with different levels, and an editor may keep either. The rules above are about the exact seconds.

**Proved:** it has one row for each point of each plotted curve, in order, and no others. Each has the point's exact seconds and decibels and its nearest frame, and is marked only if you placed it. A track that has no plot has its volume left at 0 dB.

**Only tested:** the gain, the frame rates, and writing the rows as CSV and JSON. Both files are read back on generated scenes.

### The speech check finds each line that's less than 10 dB above the music

It takes one music track at a time, and its panel says so when there's more than one. Two that are each 10 dB below a line are only 7 dB below it together, and there's no warning. Effects and other voices aren't counted, however loud they are.

The dip that it offers is the fewest whole decibels that would clear the line if they were taken off the music's dashed line. It doesn't count on an extra dip, on another track's dip, or on a rise that's waiting. A line whose dip is that deep already, with its own extra dip, gets no warning.

**Proved,** for every project:
- A line with no warning is at least 9.98 dB above each music track at every moment. The 0.02 is rounding.
- A warning's line does come within 10 dB, and its figure is the closest that they come, counting the moment at which a clip ends. It's rounded to a tenth, but never up to 10. The worst is listed first.
- The dip that's offered is as described above, and is deeper than the track's present depth. A warning always has an offer, unless that would have to be over 40 dB.

**Only tested:** that taking the offer removes the warning, and that none is listed twice, both on generated films.

### The rest is only tested

That's the drawing, which edit each control makes, what the Selection panel's fields show through typing, Undo and Redo, and the meters. A test also checks that a two-hour film's curves, warnings and export are just what slower, plainer code gave. Tests check how strong the tones are that go to Web Audio, but nobody has listened to them.

The proofs are about calls that return, so they don't rule out a panic. A project that's read from a file or from the browser's storage is checked at run time, and is refused if it has, say, two points at one time on one track. A file is also refused if it has a field that a project doesn't.

## Limits

A timeline holds ten hours, to the millisecond. A dip goes to −40 dB, and a point from −60 to +12 dB. Where clips on one track overlap, the loudest is the one that's heard. A clip causes its dip however quiet it is. The bars in a clip follow its level, but their roughness is decoration. The ruler shows a label whole or not at all, so a narrow one may label only every second or fourth tick. A plot's labels stand beside it, where nothing is drawn over them.

An import knows a line only by its words. So a reworded line loses its loudness and its extra dip, and a repeated one may take another's.

These timings are from `stet profile` in Chromium, drawing included, with 240 points and a warning for every line. A test build takes up to twice as long. No test checks them.

| Film | A nudge | An import |
|-|-|-|
| 20 minutes, 280 lines | 0.03 s | 0.2 s |
| Two hours, 1,600 lines | 0.1 s | 0.7 s |
| Ten hours, 8,000 lines | 0.3 s | 2.6 s |

A clip that's under a 400th of the view has no caption until you zoom in. The speech check shows the first 60 characters or so of a line's name, and draws only the warnings near those in sight.

The project is kept in the browser's local storage. A browser that's killed may lose its last minute of saves, and two tabs that save within a few milliseconds may lose one change.

## The code

    stet run --watch    # serves it at http://127.0.0.1:8080
    stet test           # needs Node 22.15 or later, and Chromium
    stet prove
    stet release        # writes the site to site/dist

In site/src, rules/ has the plain functions and their claims, state/ has the vars, and views/ has the markup. Start at rules/mix.stet, which turns the passages into dips, and rules/volume.stet, which makes the curve. rules/extras.stet adds the clips' extra dips. rules/subtitles.stet reads a file of cues, and rules/recut.stet imports them. rules/curve_lemmas.stet and rules/volume_lemmas.stet hold only proofs. Make a new edit through `editor.change` or `editor.preview`, and `stet prove` checks that it leaves the points alone. A new field in the Selection panel should be one of those in views/fields.stet, which handle Undo and Redo. The keys change the selection from a new control only if it, or something round it, has the class `selection-keys`.

The page uses Stet's look, icons, data table, undo, uploads, dialogs, menus, toasts, tooltips and shortcuts, and extra/sortable's dragging. It leaves these parts:
- The import dialog doesn't use the data table, since it has just one sentence for each track.
- extra/zoomable scales a picture both ways, and a timeline zooms only in time.
- extra/sortable's lists aren't needed, since tracks are grouped by kind, and their order changes nothing in the mix.
- The combobox's MultiSelect would choose what a track gives way to, but each choice needs its own slider, so they're rows with checkboxes.
- extra/panes and tabs would hide part of the page, and the settings are meant to be seen with the curve that they change.
