import ../testing/plain_values { lines_on }
import ../testing/subtitle_files { srt }
import ./dips { Timing }
import ./project { HandPoint }
import ./subtitles { parse }
import ./templates
import ./units { Depth, Loudness }

fn imported(start: Project, selected: Id, file: Str, shift: Int = 0) -> Project {
  var film = copy start
  import_cues(edit film, selected, parse(file).cues, shift)
  film
}

test "a shift has to leave every cue within the ten hours" {
  cues = parse(srt([("b", 3_605_000, 3_606_000), ("a", 3_602_000, 3_603_000)])).cues
  expect fits(cues, -3_602_000) and fits(cues, 32_394_000)
  expect not fits(cues, each(-3_602_001, 32_394_001, Int.max_value(), Int.min_value()))
}

test "cues that match the clips that were placed by hand change nothing" {
  file = srt([("Rain or shine", 24_900, 27_900), ("I've fished here for years", 17_700, 23_000)])
  expect imported(templates.example(), 2, file, shift: -1000) == templates.example()
}

test "a speaker goes to the first voice track of that name, and never to another kind" {
  var film = templates.example()
  (first, later) = (film.add_track("ÉLAN", :voice), film.add_track("élan", :voice))
  after =
    imported(film, later, srt([("<v élan>a", 0, 1), ("<v Music>b", 1, 2), ("<v MUSIC>c", 2, 3)]))
  added = after.tracks.keys().last() else panic("there are tracks")
  expect after.tracks.size == 7 and after.tracks[added].name == "Music"
  expect lines_on(after, first) == [(0, 1, "a", -16_000)] and lines_on(after, later).is_empty()
  expect lines_on(after, added).size == 2 and lines_on(after, 4) == lines_on(film, 4)
}

test "a speaker whose cues are all skipped gets no track, and loses no clips" {
  file = srt([("<v Ines>[laughs]", 0, 1), ("<v Skipper>♪", 0, 1), ("Hello", 0, 1)])
  after = imported(templates.example(), 1, file)
  expect after.tracks == templates.example().tracks
  expect lines_on(after, 2) == lines_on(templates.example(), 2)
}

// There are few names and times, so that they often repeat and tie.
type Few = Int where 0 <= it <= 3
data Drawn { who: Few, words: Few, start: Few, length: Few }

const phrases: List<Text> = ["Yes", "yes", "No", "Yes?"]
const tags: List<Text> = ["SKIPPER", "Ines", "ines", "Effects"]

fn Drawn.span(self) -> Span {
  Span { start: @start * 500, end: (@start + @length) * 500 + 1 }
}

// A slow model of README.md's rules for an import. It deals out one cue at a time, earliest first.
fn modeled(start: Project, selected: Id, cues: [Cue], shift: Int) -> Project {
  var film = copy start, dealt = List<(Id, Cue)>()
  for cue in cues {
    var track = selected
    if cue.speaker is some(speaker) {
      named = film.tracks.filter(
        (_, each) => each.kind == :voice and each.name.lower_ascii() == speaker.lower_ascii()
      )
      track = named.keys().first() else arrange.add_track(edit film, :voice)
      if named.is_empty() { film.rename_track(track, speaker) }
    }

    dealt.push((track, cue))
  }

  var lost = List<Clip>()
  for id, clip in start.clips {
    if dealt.any(((track, _)) => track == clip.track) {
      film.remove_clip(id)
      lost.push(clip)
    }
  }

  lost.sort_by(clip => (clip.span.start, clip.span.end))
  for (track, cue) in dealt.sorted_by(((_, cue)) => (cue.start, cue.end)) {
    namesake = lost.find_where(clip => clip.track == track and clip.name == cue.name)
    old_clip = namesake.map(at => lost.remove(at))
    loudness: Loudness = old_clip?.loudness else -16_000
    span = Span { start: cue.start + shift, end: cue.end + shift }
    film.add_clip(Clip {
      track,
      name: cue.name,
      span,
      loudness,
      extra_dip: old_clip?.extra_dip else 0,
    })
  }

  film
}

fn extra_dips_in(film: Project) -> List<(Id, (Int, Int, Text), Loudness, Depth)> {
  film.clips.values()
    .map(clip => (clip.track, line_of(clip), clip.loudness, clip.extra_dip))
    .sorted()
}

test "an import follows a slow model, does what it announced, and changes nothing the second time" (
  placed: List<(Drawn, Loudness, Depth)>,
  said: List<(Drawn, Bool)>,
  timing: Timing,
  shift: Few,
) {
  var film = templates.example()
  film.set_timing(2, timing)
  film.set_depth(2, 1, 3000)
  film.add_point(HandPoint { track: 2, time: 500, offset: -2000 })
  for (drawn, loudness, extra_dip) in placed {
    name = phrases[drawn.words]
    film.add_clip(Clip { track: drawn.who + 1, name, span: drawn.span(), loudness, extra_dip })
  }

  cues = said.map(((drawn, is_tagged)) => Cue {
    start: drawn.span().start,
    end: drawn.span().end,
    name: phrases[drawn.words],
    speaker: if is_tagged { tags[drawn.who] } else { none },
  })

  selected = each(1, 2)
  expected = modeled(film, selected, cues, shift * 500)
  (before, announced) = (copy film, changes(film, selected, cues))
  import_cues(edit film, selected, cues, shift * 500)
  expect film.tracks == expected.tracks and film.points == expected.points
  for track, _ in film.tracks { expect lines_on(film, track) == lines_on(expected, track) }
  expect extra_dips_in(film) == extra_dips_in(expected)

  // The model gives a new id to every clip of a track that gets cues.
  recut = expected.tracks.filter(
    (track, _) => expected.clips.any((id, clip) => clip.track == track and not before.clips.has(id))
  )
  expect announced == recut.map((id, track) => Change {
    track: id,
    name: track.name,
    is_new: id > 4,
    loses: lines_on(before, id).size,
    gets: lines_on(expected, id).size,
  })

  once = copy film
  import_cues(edit film, selected, cues, shift * 500)
  expect film == once
}
