# Music Under Speech

This page is for video makers who are tired of redrawing volume dips whenever the narration shifts. It lowers the music around speech, keeps it down through short pauses, and leaves your own adjustments where you put them. You then export the volume points, and set them as keyframes in your video editor.

There's no audio to upload, since a clip is just its times and a loudness that you type. The page has no server, and keeps your work in the browser.

## Starting it

You need Stet, and Node 22.15 or later. Run this in the project's folder, and open http://127.0.0.1:8080.

    stet run --watch

The page opens on a short example. Stet's pages are experimental, and this one has been tried only in Chromium.

## From subtitles to an export

Save these subtitles as narration.srt.

```
1
00:00:02,000 --> 00:00:05,000
Welcome aboard

2
00:00:05,800 --> 00:00:09,000
Mind the step

3
00:00:14,000 --> 00:00:16,000
Cast off
```

1. Open the Project menu, and choose **Start a blank project**. If it asks about your work, choose Replace. You get a Voice track, and a Music track that gives way to it by 12 dB.
2. Click **Voice** at the left of the timeline, click **Import subtitles** below, and choose the file.
3. A dialog says "Voice loses 0 clips and gets 3." Click **Import**.
4. Click **Music**. Its curve has two dips, and the Timing panel says "1 pause bridged".
5. Click **Export**, choose 25 frames a second, and click **Download CSV** or **Download JSON**.

The file has these points for Music. Each row also gives its track, its gain, and whether you placed it by hand.

| Seconds | Frame | Decibels |
|-|-|-|
| 0 | 0 | 0 |
| 1.6 | 40 | 0 |
| 2 | 50 | −12 |
| 9 | 225 | −12 |
| 9.8 | 245 | 0 |
| 13.6 | 340 | 0 |
| 14 | 350 | −12 |
| 16 | 400 | −12 |
| 16.8 | 420 | 0 |

The music fades down for 0.4 s before the speech, and up for 0.8 s after it. It stays down between the first two lines, because their pause of 0.8 s is shorter than the *hold*, which is 1.2 s. In your editor, set a keyframe at each point, and join them with lines that are straight in decibels.

When the narration is recut, import its new subtitles in the same way. They replace the track's clips, the dips move with the speech, and your own points stay where they were.

## Shaping the mix

- **Arrange the clips.** Drag one to move it, or its edge to trim it. With Shift, all the later clips of its kind come along. Double-click a gap to add a clip, and select one to type its numbers.
- **Say what gives way to what.** Any track can give way to any other, each by its own depth. It has its own fades and hold too.
- **Add your own touches.** Double-click a volume plot to place a point. The dashed line through your points is added to the dips.
- **Listen.** Give Music a clip, and press Play for meters and simple tones. The speech check lists each line that the music may drown, and offers a deeper dip.
- **Dip further for one quiet line.** Select its clip, and type an "Extra dip (dB)".
- **Keep a copy.** The Project menu saves your work as a file, and Open reads it back.

Help lists the keys. Before you trust an import, see the [known faults](#known-faults).

## The rules

A track's *final curve* is the volume that's plotted, played and exported. *Your line* is the dashed one through your own points, or 0 dB if you've placed none. The *planned level* is your line less the deepest dip at that moment. Clips on one track that touch or overlap are one unbroken *passage*, whatever their loudness or extra dips, and a gap of even a millisecond breaks it.

What's **proved** holds for every project. The proofs are about the curves and lists that the page works out, and drawing those is only tested. Levels between a curve's points hold to within 0.01 dB, because of rounding. The proofs cover the calls that return, so they don't rule out a panic.

### Music never rises during a pause shorter than the hold

A pause lasts from the end of one passage that the track gives way to until the start of another. They may be on different tracks, and other tracks may sound in between. But a pause ends, at the latest, when the track that fell silent sounds again. A *short pause* is one that's shorter than the hold, and it's bridged. One that's exactly as long isn't.

If your line climbs during a short pause, the rise waits until the pause ends, and catches up over one fade. A *wait* is a short pause and the fade after it, or an unbroken run of those.

**Proved:**
- A track's final curve never goes up during a short pause, whatever was drawn by hand. This is exact.
- Through the pause, it stays down by at least the depth of the passage that began it, with the extra dip of any clip that ended that passage.
- In a wait, it goes no lower than the lowest planned level of that whole wait.
- From one of its points to a later one, it drops further below the planned level only if there's a short pause between them.
- A track's bridged pauses cover every moment of its short pauses, and nothing else. So none takes in speech on the track whose passage began it.

**Only tested:** A rise catches up steadily over its fade, and a track that's held back doesn't fall early. Both are compared with a slow model of a fader. Bridged pauses that touch or overlap are hatched and counted as one.

### Two overlapping voices cause the deeper of their dips, never the sum

A clip asks each track that gives way to its own for that track's usual depth plus the clip's extra dip, to 40 dB at most.

**Proved:**
- Throughout each clip that it gives way to, a track is below your line by at least what the clip asks for, and by at least a straight fade before and after it. It's never above your line.
- Outside a wait, it's down by no more than the deepest single clip that's sounding or fading asks for. Clips on tracks that aren't ticked don't count.
- Between the fades of a silence that's at least as long as the hold, it's back on your line.
- Each of the curve's points is exactly at the planned level, and may be lower only in a wait.
- Without points of your own, none is lower than that track's deepest single dip anywhere in the film.

**Only tested:** Between its points, a fade goes no lower than it should. That takes a point wherever two fades cross, to the millisecond, and it's compared with a slow model on generated scenes.

### Recalculating the dips never moves or deletes a point placed by hand

The dips are never stored. They're worked out from the project, by code that can only read it.

**Proved:**
- Only six edits can change your points: placing a point, dragging one, typing in its fields, nudging it, deleting it and deleting its track. The last three happen only to what's selected.
- No edit but Delete removes a point or a track, whatever is selected.
- Adding, moving or deleting a point leaves the others alone, and deleting a track takes only its own. A point goes where it's moved, unless another is at that time.
- A track's dashed line runs straight through all of its own points, and has no others.
- Each of your points has a point in the final curve at the very same time, and a row in the export that's marked as yours.

The first two rest on Stet's experimental model of a page. They don't cover Undo, Redo, starting from another project or another tab's save, each of which replaces the whole project.

**Only tested:** Those six controls make the edit that they should. Each key and button gives the right command, and only Undo and Redo go through the history. Saving, opening, Undo and a second tab keep your points.

### An extra dip lowers only what gives way to its clip

**Proved:**
- Changing a clip's extra dip changes neither the curves nor the bridged pauses of a track that doesn't give way to the clip's track. It changes no other clip, no track's settings and none of your points.
- With every extra dip at 0, the curves are made from the passages' dips alone.

**Only tested:** With every extra dip at 0, the curves, warnings and export are just what they were before there were extra dips. That's tried on the example and, with the usual hold, on a two-hour film.

### Splitting a clip never changes the music

An edge of a clip inside a passage neither begins nor ends a pause. The clips themselves stay separate, each with its own name, loudness, extra dip and speech check.

**Proved:** Splitting a clip changes no track's final curve, and none of its bridged pauses.

**Only tested:** The hatching, the count of pauses, the preview and the export stay the same too.

### Arranging a clip changes only its times, and leaves the others alone

**Proved:**
- Both parts of a split clip, and a duplicate, have the original's track, name, loudness and extra dip. The parts meet at the cut, which is refused only if one would be under 0.1 s. A duplicate is as long as its original and starts where that ends, or earlier if it would run off the timeline.
- A move takes the clip as far as it's asked to, or until it reaches an end of the timeline. With Shift, the clips of its kind that start no earlier go just as far, and all stop together.
- A trim moves one edge as far as it's asked to, but not off the timeline, and doesn't shorten a clip to under 0.1 s.
- A new clip is on the track and at the time that were asked for, or earlier if it would run off the timeline. It has its kind's usual length and loudness, no extra dip, and a name of its own.
- None of these changes any other clip, a track or a point. A clip that's moved or trimmed keeps its track, name, loudness and extra dip.

**Only tested:** Each control asks for the right clip, time and distance.

### An import gives each cue that it reads one clip, and leaves the rest alone

**Proved,** for the cues that were read from the file, and any shift that fits:
- It changes none of your points, no track's name or timing, and no depth between tracks that were there. A track that gets no cue has just the clips that it had.
- A track that gets cues has exactly one clip for each, with its name and its shifted times, and no others. A cue with a speaker goes to a voice track of that name, and any other to the selected track.
- Importing the same cues again, with the same track and shift, changes nothing.
- Reading a file saves nothing, so one that's refused changes nothing.

**Only tested:** Tests cover reading the file into cues, which has [known faults](#known-faults). They also cover which shifts fit, and that the first track of a name is the one chosen. Each clip's loudness and extra dip, how a new track is set up and the dialog's figures are compared with a slow model.

### The export is the final curve

**Proved:** It has one row for each point of each plotted curve, in order, and no others. Each has the point's exact seconds and decibels and its nearest frame, and is marked only if you placed it. A track that has no plot has its volume left at 0 dB.

**Only tested:** The gain, the frame rates and the writing of CSV and JSON are checked by reading both files back, on generated scenes.

### The speech check finds each line that's less than 10 dB above the music

The dip that it offers is the fewest whole decibels that would clear the line if they were taken off the music's dashed line. It sets the whole track's depth, and doesn't count on an extra dip, on another track's dip, or on a rise that's waiting. A line whose dip is that deep already, with its own extra dip, gets no warning.

**Proved:**
- A line with no warning is at least 9.98 dB above each music track at every moment. The 0.02 is rounding.
- A warning's line does come within 10 dB, and its figure is the closest that they come, counting the moment at which a clip ends. It's rounded to a tenth, but never up to 10. The worst is listed first.
- The dip that's offered is as described above, and is deeper than the track's present depth. A warning always has an offer, unless that would have to be over 40 dB.

**Only tested:** Taking the offer removes the warning, and none is listed twice. Both are tried on generated films.

### The rest is only tested

That covers the drawing, the controls, the meters, and whatever the finer points below add to these rules. A test also checks that a two-hour film's curves, warnings and export are just what slower, plainer code gave. Tests check how strong the tones are that go to Web Audio, but nobody has listened to them.

## Finer points

### Your points

A double click within 6 pixels of the curve, in any direction, puts the point on your line, so the volume stays as it is. Beside a corner where two lines meet, it can shift the curve by a millisecond or two's worth of their slope.

To swell in a short pause, shorten the hold. A climb after the pause doesn't wait. If your line falls while a rise is waiting, the track follows it down from where they meet.

### Extra dips

An extra dip is from 0 to 40 dB. It starts at 0, as it does in a project that was saved before there was one. A clip that has one is marked with a small blue triangle, however narrow it is.

If the clip ends in the middle of a passage, the track fades up from there to its usual depth. In a wait, though, an extra dip can last under later lines. A voice that gives way to the clip is lowered like any track, so the speech check may offer its lines a deeper dip.

### Subtitles

The file is SRT or WebVTT, in UTF-8. A clip is named by its cue's text, without tags. A cue is skipped if it has no length, or if its name is empty, begins with ♪, or is just one phrase in square brackets.

A voice tag such as `<v Skipper>` names a cue's speaker. The cue goes to the first voice track of that name, ignoring case, which is made if there's none.

Your typed loudness and extra dip survive an import. Among a track's clips of exactly the same name, in order of start, the first new one takes both from the first old one, the second from the second, and so on. Those that start together go in order of end. Any other gets −16 dB and no extra dip.

The dialog says how many clips each track will lose and get. Its shift is rounded to the millisecond and added to every time, and has to leave every clip within the ten hours. The import is one step for Undo, or none if it would change nothing.

The whole file is refused if it isn't subtitles or has no speech. It's also refused at the first cue that's found to end before it starts or to have times that can't be read, even one that would be skipped. A time needs three digits of milliseconds, and minutes and seconds under 60. Text that stands alone after an empty line counts as a cue whose times can't be read, unless it begins with NOTE or looks like WebVTT's header, STYLE or REGION.

### Keys, clicks and the selection

There are no keys for a drag with Shift or for unselecting. E goes to the selection's fields. Unless a clip or a point is selected, Left and Right move the playhead, between the project's start and its end.

Once what was selected has been deleted or undone, nothing is selected, until Undo or Redo brings it back. Tab selects each clip and point that it reaches. The focus selects nothing new when it only comes back from another tab, window or dialog.

Delete, Backspace, S, D and the arrows change the selection only while the focus is in the timeline or the Selection panel, on Play, Back to the start, Undo or Redo, on a line's name in the speech check, or on no control. Anywhere else they're left to the control, and Up and Down can scroll. The dip settings keep the focus after a click between their controls too. A click or a touch in the timeline makes the keys work again, and saves an entry that's being typed, if it's valid.

A double click on a dialog's button or a menu's item does just what one click does. One on a plot or in a gap counts only if both its clicks landed there.

### Undo

Undo keeps the last 200 steps, until you leave or another tab changes the project. The keys for Undo and Redo work in the Selection panel's fields too. Partway through typing, they take back or bring back all that's been typed, and nothing else. Once it's taken back, Undo goes on to the project. The browser's own Undo and Redo, as in its Edit menu, do nothing to those fields.

### Saving

An edit is turned down, with a notice, if another tab has saved something that this one hasn't shown yet.

If a change can't be saved, as when storage is full, the page keeps it and says so. The browser then asks before you reload or leave, until a later save succeeds or you undo all that's unsaved. Otherwise it never asks. If another tab saves meanwhile, this one's saves go on failing, so as not to erase that work. Save its project to a file, and reload.

A project that's read from a file or from the browser is checked then, and is refused if it has, say, two points at one time on one track. A file is also refused if it has a field that a project doesn't.

## Limits

- A timeline holds ten hours, to the millisecond. A dip goes to −40 dB, and a point from −60 to +12 dB.
- **A quick exchange between two speakers can hold the music down, with no limit.** Where each line and the gaps on both sides of it together take less than the hold, each speaker talks through the other's pause. A deeper dip, an extra dip or a low point of yours then lasts until the exchange ends. Under one speaker, the track can rise during each line, however brisk the speech is.
- Where clips on one track overlap, the loudest is the one that's heard. A clip causes its dip however quiet it is.
- The speech check takes one music track at a time, and says so when there's more than one. Two that are each 10 dB below a line are only 7 dB below it together, and there's no warning. Effects and other voices aren't counted, however loud they are.
- An import knows a line only by its words. So a reworded line loses its loudness and its extra dip, and a repeated one may take another's. The dialog doesn't warn of that.
- Two exported points can share a frame with different levels, and an editor may keep either. The rules are about the exact seconds. Neither file says its frame rate, and the CSV has no byte-order mark, which Excel may need for a name such as "Música".
- The project is kept in the browser's local storage. A browser that's killed may lose its last minute of saves, and two tabs that save within a few milliseconds may lose one change, with no notice.
- The bars in a clip follow its level, but their roughness is decoration. A clip that's under a 400th of the view has no caption until you zoom in. The ruler shows a label whole or not at all, so a narrow one may label only every second or fourth tick. A plot's labels stand beside it, where nothing is drawn over them.
- The speech check shows the first 60 characters or so of a line's name, and draws only the warnings near those in sight.

### Known faults

In an import:
- A cue can be lost unannounced if its times are mistyped and no empty line comes before it, or if it's right under a NOTE.
- After a line of spaces in a cue, words that begin with NOTE are lost, and words such as "10:30 is" get the file refused. A lone paragraph that begins with NOTE is dropped even from SRT.
- A speaker who's cut from the film keeps their clips, so the music still gives way to them.
- Speech that follows a song in the same cue is skipped, and the dialog doesn't say which cues it skips. Some sounds count as speech, such as `♫ la ♫` or two bracketed phrases in one cue. Entities such as `&quot;` stay in a clip's name.

On the page:
- An entry that isn't a number, such as "3 dB", is dropped with no notice if the next click is on another clip.
- When another tab starts a different project, this tab's selection can pass to something that you didn't choose. With Skipper selected in the example, starting a blank project in another tab leaves Music selected in this one.
- From beyond the project's end, Right moves the playhead back. Back to the start doesn't scroll the view if the playhead is at 0 already.
- With touch, on a screen that's 390 pixels wide, Export hangs off the edge.
- A reload resets the frame rate to 30, and unticking a track forgets its depth.
- Each repeat of a held key is a step of Undo, so holding an arrow can use up all 200.
- The page can't recover a stored project that it can't read. It shows the example with a warning, and your first edit moves the old text to `project.unread` in local storage.

### Speed

These timings are from `stet profile` in Chromium, drawing included, with 240 points and a warning for every line. A test build takes up to twice as long. No test checks them.

| Film | A nudge | An import |
|-|-|-|
| 20 minutes, 280 lines | 0.03 s | 0.2 s |
| Two hours, 1,600 lines | 0.1 s | 0.7 s |
| Ten hours, 8,000 lines | 0.3 s | 2.6 s |

With 18,000 one-word cues, a review saw a nudge take 1.5 s, and playing draw 5 frames a second.

## The code

    stet test           # needs Chromium too
    stet prove
    stet release        # writes the site to site/dist

It's all in site/src, and app.stet is the page.

**rules/** has the plain functions and their claims. Start at `lane` in mix.stet, which works out one track, and at lane_rules.stet, which says what's proved of it. A file whose name ends in _lemmas holds only proofs.
- passages.stet joins the clips, passage_dips.stet turns the passages into dips, and extras.stet adds the clips' extra dips. dips.stet finds the short pauses, and bridges them.
- plan.stet puts those together with the line from hand_line.stet. volume.stet makes the curve from that plan, and waits.stet holds its rises back.
- subtitles.stet reads a file of cues, speakers.stet finds their tracks, and recut.stet imports them.
- clarity.stet is the speech check, report.stet is the export, and meters.stet and tones.stet are the preview.

**state/** has the vars. Make a new edit through `editor.change` or `editor.preview`, and `stet prove` checks that it leaves the points alone. Behind those, history.stet keeps the steps for Undo, and saving.stet writes to the browser. selection.stet knows what's selected, and audio.stet plays the tones.

**views/** has the markup. A new field in the Selection panel should be one of those in fields.stet, which handle Undo and Redo. The keys change the selection from a new control only if it, or something round it, has the class `selection-keys`.

**The tests** of the rules are beside them in rules/. page_tests/ has a file for each part of the page, and its walkthrough.tests runs the example above. testing/ has what they share: steps to take on the page, readings from it, sample subtitles, generated scenes and the curve's slow models.

The page uses Stet's look, icons, data table, undo, uploads, dialogs, menus, toasts, tooltips and shortcuts, and extra/sortable's dragging. It leaves these parts:
- The import dialog doesn't use the data table, since it has just one sentence for each track.
- extra/zoomable scales a picture both ways, and a timeline zooms only in time.
- extra/sortable's lists aren't needed, since tracks are grouped by kind, and their order changes nothing in the mix.
- The combobox's MultiSelect would choose what a track gives way to, but each choice needs its own slider, so they're rows with checkboxes.
- extra/panes and tabs would hide part of the page, and the settings are meant to be seen with the curve that they change.
