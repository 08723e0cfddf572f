// Subtitles for the tests to read and import.

// An SRT file for the example's narrator, with tags, a line break and a sound that isn't speech.
pub const first_cut = """
  1
  00:00:03,000 --> 00:00:07,000
  \{\\an8}<i>The harbor</i>
  wakes

  2
  00:00:07,800 --> 00:00:10,500
  before dawn

  3
  00:00:14,000 --> 00:00:16,000
  [gulls cry]

  4
  00:00:33,000 --> 00:00:36,000
  [softly] Home by [noon]
  """

// A WebVTT file with a note, a cue's label and settings, and two speakers.
pub const second_cut = """
  WEBVTT - second cut

  NOTE Checked against the picture

  quay
  00:24.000 --> 00:27.000 align:start
  <v SKIPPER>Rain or shine</v>

  00:26.000 --> 00:28.500
  <v.loud Ines>Fish &amp; chips &lt;hot&gt;
  """

fn stamp(time: Int) -> Text {
  clock = [time / 3_600_000, time / 60_000 % 60, time / 1000 % 60].map(part => part.zero_pad(2))
  "{clock.join(":")},{(time % 1000).zero_pad(3)}"
}

// An SRT file that has these texts, starts and ends.
pub fn srt(cues: [(Text, Int, Int)]) -> Text {
  var file = ""
  for i, (text, start, end) in cues {
    file.add("{i + 1}\n{stamp(start)} --> {stamp(end)}\n{text}\n\n")
  }

  file
}
