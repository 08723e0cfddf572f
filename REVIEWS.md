# Reviews

## 2027-01-08, at e88447c

I drove the built page in Chromium, with real clicks and keys. I tried odd entries, drags, two tabs, full storage, cut and edited files, replacing a project and undoing that, and odd, joined and repeated subtitles. Films of two and ten hours were imported, reloaded, saved, opened and exported, with no step over about 3 s.

On 220 random projects, with extra dips and at both ends of the timeline, the export and the number of warnings matched a model of my own, written from README.md. No proved rule failed. I didn't listen to the tones, or try touch or another browser.

### Bugs, worst first

**1. In brisk speech, one line's extra dip lasts under all the lines after it.**
- Input: in a blank project, import 100 cues to Voice. Each is 1 s long, the first starts at 1 s, and the gaps are 80 ms. Give the first an extra dip of 10, and export.
- Right: −22 dB for that line and its pause, and −12 dB soon after. The ticket's field is there so as not to bury "the music under a hundred lines that were fine". With no gaps, Music is back at −12 dB by 2.444 s.
- Seen: −22 dB from 1 s to 107.92 s, with "1 pause bridged". Lines of 2 s with a hold of 2.5 s stay there until 206.92 s.
- A rise drawn by hand is lost too. With no extra dip, and a fade-in from −60 dB at 0 s to 0 dB at 5 s, Music stays at −48 dB from 2 s to 107.92 s. It should reach −12 dB at about 5 s.
- README.md's definition of a pause allows this, since "other passages may sound in between", so the owner should confirm the change. The owner has agreed to a pause that *another* track sounds through (42da191). Here it's one speaker's own lines.

**2. After a visit to another tab, Delete removes the wrong clip.**
- Input: in the example, put the playhead at 30 s, click Foghorn, and press S. The part at 30–31 s is selected. Go to another tab, come back, and press Delete.
- Right: the part at 30–31 s goes, since nothing else was chosen.
- Seen: the selection jumps to the part at 29–30 s on coming back, and that goes. With D in place of S, the original goes and the duplicate stays.

**3. A subtitle's words are misread if they begin with a time of day or with NOTE.** Here `\n` ends a line.
- Input: `WEBVTT\n\n00:01.000 --> 00:03.000\n \n10:30 is when we sail\n`. The cue's first line is one space, as in YouTube's captions. Right: one clip at 1–3 s, as there is for "At 10:30 we sail". Seen: the whole file is refused, with "The cue's times on line 5 can't be read."
- Input: the same with `NOTE THE TIDE` as its words, and a second cue. Right: two clips. Seen: the first cue is skipped, so the music doesn't dip for it.
- Input: `1\n00:00:01,000 --> 00:00:03,000\nLook.\n\nNOTE the tide\n\n2\n00:00:05,000 --> 00:00:07,000\nCast off\n`. Right: it's refused, as README.md says of text that stands alone, since SRT has no notes. Seen: the words are dropped, and "0 cues are skipped."

**4. An entry that isn't a number can be dropped without a notice.**
- Input: select "Rain or shine", type `3 dB` in Extra dip, and click Foghorn or Skipper. `-20,5` in Loudness and `0:25` in Start go the same way.
- Right: a notice that it was turned down, as there is after Enter, after a click on Play, or for `41`. A valid entry is saved by that same click, so this one seems saved.
- Seen: the clip is unchanged, its field is gone, and nothing is said.

**5. Right can move the playhead left.**
- Input: in a blank project, click the ruler at 15 s, and press Right.
- Right: 0:15.10. README.md says that the arrows move the playhead.
- Seen: 0:00.00, and Shift+Right leaves it there. In the example, Right takes it from 0:39.60 back to 0:39.00.

**6. Undoing a change of project selects something that wasn't chosen.**
- Input: from the example, start a blank project, select Music, and click Undo.
- Right: nothing is selected, as README.md says once what was selected has been undone.
- Seen: Skipper is selected, and Backspace deletes that track.

### Gaps for the owner to decide

I saw each of these. README.md or a test treats each as meant, apart from the last.
- **A recut can lose typed work unannounced.** "We sail at dawn" lost its extra dip of 8 by gaining a full stop. When the first of two lines "Yes." was cut, the other lost its 6. The dialog counts only clips. Should it say how many typed levels will go?
- **A cue right under a WebVTT NOTE, with no empty line between, is dropped,** and isn't counted as skipped. One that's right under another cue is found.
- **The speech check can be clear while a line is masked.** Two music tracks, each 10 dB below a line, gave no warning. Nor did an effect 16 dB above it.
- **Saves can be lost.** A browser that was killed a second after an edit had lost that session's work. Two tabs made to save at the same moment lost one change in ten tries out of ten, with no notice.
- **Two exported points can share a frame.** With a fade down of 0.05 s and a point within it, frame 150 had both −7.2 and −12 dB.
- **An unreadable project in the browser can't be got back from the page.** The example is shown with a warning, which goes at the first edit. The old text is kept in local storage as `project.unread`, but nothing says so.

## 2027-01-08, at e911143

This second review looked where the first didn't: touch, the sound, double clicks, Undo from a field, keyboard layouts, blocked storage, a dropped video and more odd subtitles. I drove the built page in Chromium, at 1440 × 900 unless I say otherwise. The code hasn't changed since the first review, so its bugs stand, and aren't repeated here.

These were fine:
- About 1,000 random clicks, drags and entries caused no panic, and only an edit of a point changed the points. No split changed the export, and each offer that was taken left fewer warnings. Undoing and redoing everything, reloading, and saving and opening all gave the same work back.
- Emulated touch moved clips and sliders, and a double tap added a clip or a point.
- The sound, measured at Web Audio's output, followed the mix's meter, and was silent after Pause.
- Blocked storage and a dropped file of 2.5 GB that wasn't text each gave a notice. All of 121 warnings could be scrolled to.
- A two-hour film with 80 speakers imported in 2 s. With 18,000 one-word cues, it took 6 s, a nudge took 1.5 s, and playing drew 5 frames a second.

I didn't listen to the tones, or try a real phone or another browser.

### Bugs, worst first

**1. A double click on a fade can lower the music for the whole film.**
- Input: in a blank project, import cues at 1:00–5:00 and 6:40–19:20 to Voice. Double-click Music's curve halfway up its rise at 5:00.
- Right: a point at 0 dB, and the same volume as before. The page says "Double-click the curve", and that's what a level part of the curve gives, so as not to count the dip twice (b722ca6).
- Seen: a point at −6 dB. The whole export is 6 dB lower, at −6 dB in the silences and −18 dB under speech.
- It happens in a short project too. With one clip at 5–8 s, 6 of the 48 pixels that I tried within the drawn line of the fade down gave points of −2 to −9.5 dB.

**2. A double click on a dialog's button places a point behind the dialog.**
- Input: in the example, nudge Foghorn, choose Start a blank project, and double-click Cancel. I tried 60, 150 and 300 ms between the clicks.
- Right: nothing changes, since it was cancelled.
- Seen: a new point of −11.5 dB at 19.5 s, which is saved. Music changes from 13.2 to 37.2 s, and is −24.9 dB at 20.5 s in place of −14 dB. There's no notice.
- Import does the same, with a point of −22 dB at 22.3 s, and one Undo then removes only that point. Replace adds one too. From the untouched example, a double click on the menu's Start a blank project gives a project with a clip in it.

**3. Ctrl+Z after an entry seems to undo it, and doesn't.**
- Input: select "Rain or shine", type 3 in Extra dip, press Enter, and press Ctrl+Z.
- Right: the extra dip is 0, and the warning is back. Help lists that key as Undo, and the ticket's first case has one Undo bring back the example.
- Seen: the field reads 0, but the clip still has 3, with no warning, and still has it after a reload. A click on Undo at that point puts 3 back in the field, and the clip keeps it. Loudness also reads its old value while the clip has the new one.

**4. A cue with mistyped times is lost unannounced if no empty line comes before it.** Here `\n` ends a line.
- Input: `1\n00:00:01,000 --> 00:00:02,000\nHi\n2\n00:00:03,000 -> 00:00:04,000\nHo\n\n3\n00:00:05,000 --> 00:00:06,000\nHu\n`.
- Right: it's refused at line 5. README.md refuses a cue whose times can't be read. The page finds a good cue without its empty line, and refuses this one with it.
- Seen: two clips, and "0 cues are skipped." There's no clip at 3–4 s, and the first is named "Hi 2 00:00:03,000 -> 00:00:04,000 Ho".
- `WEBVTT\n00:01.000 -> 00:02.000\nHi\n\n00:03.000 --> 00:04.000\nHo\n` loses its first cue altogether, also with none skipped.

**5. Back to the start can leave the view at the end.**
- Input: open the example, zoom in twice, scroll to the end, and click Back to the start or press Home.
- Right: the view goes back to 0:00, where the playhead is.
- Seen: nothing happens. The view stays at 0:30–0:40, with the playhead out of sight.

**6. On a phone, Export hangs off the screen.**
- Input: open the page with touch emulated, 360, 390 or 430 px wide.
- Right: it fits, as it does at those widths with a mouse.
- Seen: the page is 436 px wide and scrolls sideways. At 390 px, the button reads "Ex".

### Gaps for the owner to decide

I saw each of these, and none breaks a stated rule.
- **A speaker who's cut from the film keeps their clips.** Import lines for Ann and Bob, and then a recut with only Ann's. Bob's old clip stays, so the music still gives way to it, and the dialog doesn't mention him.
- **Speech that shares a cue with a song is skipped.** `♪ la la ♪\n- Get down!` gets no clip. The dialog counts it as skipped, but doesn't say which cue it was.
- **Some sounds and songs count as speech.** `- [gasps]\n- [door slams]`, `♫ la ♫` and `&lrm;[door slams]` each get a clip. `&lrm;`, `&#39;` and `&quot;` stay in a clip's name.
- **The export's frame rate goes back to 30 on a reload,** and neither file says which rate it has. A point at 1.6 s was frame 40 at 25 frames a second, and frame 48 in the next export.
- **Holding an arrow key can use up Undo.** Each repeat is a step, so after 210 of them a clip that was deleted just before couldn't be brought back.
- **Unticking a track and ticking it again forgets its depth.** Narrator's 14 dB came back as 12.
- **The CSV has no byte-order mark.** `stet doc csv.Writer.for_people` says that Excel needs one to show a track's name such as "Música". I didn't try Excel.
