# Reviews

## 2027-01-08, at e88447c

I drove the built page in Chromium, with real clicks and keys. I tried odd entries, drags, two tabs, full storage, cut and edited files, replacing a project and undoing that, and odd, joined and repeated subtitles. Films of two and ten hours were imported, reloaded, saved, opened and exported, with no step over about 3 s.

On 220 random projects, with extra dips and at both ends of the timeline, the export and the number of warnings matched a model of my own, written from README.md. No proved rule failed. I didn't listen to the tones, or try touch or another browser.

### Bugs, worst first

**1. In brisk speech, one line's extra dip lasts under all the lines after it.**
- Input: in a blank project, import 100 cues to Voice. Each is 1 s long, the first starts at 1 s, and the gaps are 80 ms. Give the first an extra dip of 10, and export.
- Right: −22 dB for that line and its pause, and −12 dB soon after. The ticket's field is there so as not to bury "the music under a hundred lines that were fine". With no gaps, Music is back at −12 dB by 2.444 s.
- Seen: −22 dB from 1 s to 107.92 s, with "1 pause bridged". Lines of 2 s with a hold of 2.5 s stay there until 206.92 s.
- A rise drawn by hand is lost too. With no extra dip, and a fade-in from −60 dB at 0 s to 0 dB at 5 s, Music stays at −48 dB from 2 s to 107.92 s. It should reach −12 dB at about 5 s.
- README.md's definition of a pause allows this, since "other passages may sound in between", so the owner should confirm the change. The owner has agreed to a pause that *another* track sounds through (42da191). Here it's one speaker's own lines.

**2. After a visit to another tab, Delete removes the wrong clip.**
- Input: in the example, put the playhead at 30 s, click Foghorn, and press S. The part at 30–31 s is selected. Go to another tab, come back, and press Delete.
- Right: the part at 30–31 s goes, since nothing else was chosen.
- Seen: the selection jumps to the part at 29–30 s on coming back, and that goes. With D in place of S, the original goes and the duplicate stays.

**3. A subtitle's words are misread if they begin with a time of day or with NOTE.** Here `\n` ends a line.
- Input: `WEBVTT\n\n00:01.000 --> 00:03.000\n \n10:30 is when we sail\n`. The cue's first line is one space, as in YouTube's captions. Right: one clip at 1–3 s, as there is for "At 10:30 we sail". Seen: the whole file is refused, with "The cue's times on line 5 can't be read."
- Input: the same with `NOTE THE TIDE` as its words, and a second cue. Right: two clips. Seen: the first cue is skipped, so the music doesn't dip for it.
- Input: `1\n00:00:01,000 --> 00:00:03,000\nLook.\n\nNOTE the tide\n\n2\n00:00:05,000 --> 00:00:07,000\nCast off\n`. Right: it's refused, as README.md says of text that stands alone, since SRT has no notes. Seen: the words are dropped, and "0 cues are skipped."

**4. An entry that isn't a number can be dropped without a notice.**
- Input: select "Rain or shine", type `3 dB` in Extra dip, and click Foghorn or Skipper. `-20,5` in Loudness and `0:25` in Start go the same way.
- Right: a notice that it was turned down, as there is after Enter, after a click on Play, or for `41`. A valid entry is saved by that same click, so this one seems saved.
- Seen: the clip is unchanged, its field is gone, and nothing is said.

**5. Right can move the playhead left.**
- Input: in a blank project, click the ruler at 15 s, and press Right.
- Right: 0:15.10. README.md says that the arrows move the playhead.
- Seen: 0:00.00, and Shift+Right leaves it there. In the example, Right takes it from 0:39.60 back to 0:39.00.

**6. Undoing a change of project selects something that wasn't chosen.**
- Input: from the example, start a blank project, select Music, and click Undo.
- Right: nothing is selected, as README.md says once what was selected has been undone.
- Seen: Skipper is selected, and Backspace deletes that track.

### Gaps for the owner to decide

I saw each of these. README.md or a test treats each as meant, apart from the last.
- **A recut can lose typed work unannounced.** "We sail at dawn" lost its extra dip of 8 by gaining a full stop. When the first of two lines "Yes." was cut, the other lost its 6. The dialog counts only clips. Should it say how many typed levels will go?
- **A cue right under a WebVTT NOTE, with no empty line between, is dropped,** and isn't counted as skipped. One that's right under another cue is found.
- **The speech check can be clear while a line is masked.** Two music tracks, each 10 dB below a line, gave no warning. Nor did an effect 16 dB above it.
- **Saves can be lost.** A browser that was killed a second after an edit had lost that session's work. Two tabs made to save at the same moment lost one change in ten tries out of ten, with no notice.
- **Two exported points can share a frame.** With a fade down of 0.05 s and a point within it, frame 150 had both −7.2 and −12 dB.
- **An unreadable project in the browser can't be got back from the page.** The example is shown with a warning, which goes at the first edit. The old text is kept in local storage as `project.unread`, but nothing says so.
