import ../testing/subtitle_files { first_cut, second_cut, srt }

fn lines_of(text: Str) -> List<(Text, Int, Int)> {
  parse(text).cues.map(cue => (cue.name, cue.start, cue.end))
}

test "an SRT file is read with either line ending, and with a byte-order mark" {
  file = each("", "\u{feff}") + first_cut.replace("\n", each("\n", "\r\n"))
  expect lines_of(file) == [
    ("The harbor wakes", 3000, 7000),
    ("before dawn", 7800, 10_500),
    ("[softly] Home by [noon]", 33_000, 36_000),
  ]
  expect parse(file).skipped == 1
}

test "a WebVTT file is read with its speakers" {
  expect parse(second_cut) == Subtitles {
    cues: [
      Cue { start: 24_000, end: 27_000, name: "Rain or shine", speaker: "SKIPPER" },
      Cue { start: 26_000, end: 28_500, name: "Fish & chips <hot>", speaker: "Ines" },
    ],
    skipped: 0,
  }
}

test "the header and each NOTE, STYLE and REGION are ignored, but not words like them" {
  file = [
    "WEBVTT\nKind: captions\nLanguage: en",
    "STYLE\n::cue \{ color: red }",
    "REGION\nid:left\nwidth:40%",
    "NOTE\nwas\n00:09.000 --> 00:01.000\nCut",
    "NOTEBOOK\n00:01.000-->00:02.000\tline:0\nNOTE the tide\nSTYLE",
    "NOTE a --> b",
    "1:2\n00:03.000 --> 00:04.000\n10:30 sharp\ngo --> there\n1984",
  ].join(each("\n\n", "\n\n\n", "\n \t\n"))
  expect lines_of(file)
    == [("NOTE the tide STYLE", 1000, 2000), ("10:30 sharp go --> there 1984", 3000, 4000)]
}

test "a cue is found without an empty line before it, and its text may have a line of spaces" {
  file = each(
    "WEBVTT\n00:01.000 --> 00:02.000\na\nb\n00:03.000 --> 00:04.000\nc",
    "WEBVTT\n\n00:01.000 --> 00:02.000\n \na\n \nb\n\n00:03.000 --> 00:04.000\nc",
    "\n1\n00:01.000 --> 00:02.000\na\nb\n2\n00:03.000 --> 00:04.000\nc\n \n",
  )
  expect lines_of(file) == [("a b", 1000, 2000), ("c", 3000, 4000)]
}

test "a time may be far beyond the timeline, and a cue may last a millisecond" {
  expect lines_of("100:00:00.000 --> 100:00:00,001\na") == [("a", 360_000_000, 360_000_001)]
}

test "times that can't be read are refused, with their line" {
  times = each(
    "00:00:07,8x0 --> 00:00:10,500",
    "00:00:07,800 -> 00:00:10,500",
    "00:00:07,800 -->",
    "00:00:07,8 --> 00:00:10,500",
    "00:00:07 --> 00:00:10",
    "00:00:07,800 --> 00:00:10,5000",
    "00:00:07,800 --> 00:00:60,000",
    "00:00:07,800 --> 00:60:00,000",
    "7,800 --> 10,500",
    "-00:00:07,800 --> 00:00:10,500",
    "00:00:07,800 --> 9999999999999999:00:00,000",
    "soon",
  )
  file = first_cut.replace("00:00:07,800 --> 00:00:10,500", times)
  expect parse(file) fails Refusal.unreadable_times(7)
  expect parse("WEBVTT\n\n{times}\nHello") fails Refusal.unreadable_times(3)
}

test "the first faulty cue is the one that's reported, even if it would be skipped" {
  backward = srt([("Hi", 0, 1), ("[wind]", 2, 1), ("Hi", 0, 3)])
  expect parse(backward.replace(",003", ",x")) fails Refusal.backward(6)
  expect parse(backward.replace(",000", ",x")) fails Refusal.unreadable_times(2)
  expect parse("1\n00:00:01,000 -> 00:00:02,000\nHi") fails Refusal.unreadable_times(2)
  expect parse(second_cut.replace("00:24.000 -->", "00:24.000")) fails Refusal.unreadable_times(6)
  expect parse(srt([("Hi\n\nthere", 0, 1)])) fails Refusal.unreadable_times(5)
}

test "a file with no speech, or with no subtitles, is refused" {
  silent = srt([("♪ la la ♪", 0, 1000), ("<i></i>", 1000, 2000), ("Hello", 5000, 5000)])
  expect parse(silent) fails Refusal.no_speech
  expect parse("WEBVTT\n") fails Refusal.no_speech
  expect parse(
    each("", "\n\n", "hello", "<!-- a -->", `{"name": "0:1 --> 0:2"}`, "1\n2\n3")
  ) fails Refusal.not_subtitles
}

type Word = harbor | number | clock | arrow | note

table Word.said(self) -> Str {
  :harbor => "hârbor"
  :number => "12"
  :clock  => "10:30"
  :arrow  => "to-->and"
  :note   => "NOTE"
}

test "generated cues read back in order, whatever their words" (
  drawn: List<(u32, u8, List<Word>)>,
  is_windows: Bool,
) {
  cues = drawn.map(((start, length, words)) => {
    (words.map(word => word.said()).join("\n"), Int(start), Int(start) + length)
  })

  file = srt(cues + [("End", 0, 1)]).replace("\n", if is_windows { "\r\n" } else { "\n" })
  spoken = cues.filter(((text, start, end)) => start < end and not text.is_empty())
  expect lines_of(file)
    == spoken.map(((text, start, end)) => (text.replace("\n", " "), start, end)) + [("End", 0, 1)]
  expect parse(file).skipped == cues.size - spoken.size
}

test "a damaged file is read or refused, and never loses a line of times unnoticed" (
  cuts: List<(u8, Char)>,
) {
  var chars = first_cut.char_list()
  for (at, replacement) in cuts { chars[Int(at) % chars.size] = replacement }
  var file = ""
  for each in chars { file.push_char(each) }
  found = parse(file) catch _ { return }
  expect found.cues.size + found.skipped >= file.lines().count(line => times_in(line) is not none)
}
