// Reads the cues of an SRT or a WebVTT file. One reader does for both, since in each a cue is an
// optional label, a line of times and some text.
import unicode
import ./cue_text { is_speech, name_of, speaker_of }
import ./units { second }

// Its times are the file's, which may be beyond the timeline until they're shifted.
pub data Cue { start: Int, end: Int, name: Text, speaker: Text? } where 0 <= start < end

pub data Subtitles { cues: List<Cue>, skipped: Int }

pub type Refusal = not_subtitles | no_speech | unreadable_times(line: Int) | backward(line: Int)

pub fn Refusal.reason(self) -> Text {
  match self {
    :not_subtitles => "That file isn't SRT or WebVTT subtitles in UTF-8."
    :no_speech => "Those subtitles have no speech."
    :unreadable_times(line) => "The cue's times on line {line} can't be read."
    :backward(line) => "The cue on line {line} ends before it starts."
  }
}

// Whether the text is meant as subtitles, even if it would be refused.
pub fn are_subtitles(text: Str) -> Bool {
  lines = unicode.trim(text).lines().map(line => unicode.trim(line))
  is_header(lines.first() else "")
    or lines.any(line => has_times(line))
    or (lines is [label, times, ..] and is_number(label) and may_have_times(times))
}

pub fn parse(text: Str) -> Subtitles {
  if not are_subtitles(text) { fail Refusal.not_subtitles }
  var cues = List<Cue>(), skipped = 0
  for block in blocks(text.lines()) {
    if is_header(block.lines[0]) or is_aside(block.lines[0]) { continue }
    at = times_line(block.lines)
    (start, end) = times_in(block.lines[at]) else fail Refusal.unreadable_times(block.number + at)
    if end < start { fail Refusal.backward(block.number + at) }
    said = block.lines[at + 1..].join(" ")
    name = name_of(said)
    if start < end and is_speech(name) {
      cues.push(Cue { start, end, name, speaker: speaker_of(said) })
    } else {
      skipped += 1
    }
  }

  if cues.is_empty() { fail Refusal.no_speech }
  Subtitles { cues, skipped }
}

// Some trimmed lines, of which the first isn't empty and has this number in the file.
data Block { number: Int, lines: List<Str> }

fn blocks(untrimmed: [Str]) -> List<Block> {
  lines = untrimmed.map(line => unicode.trim(line))
  var found = List<Block>(), is_open = false
  for at, line in lines {
    (next, after_next) = (lines.get(at + 1) else "", lines.get(at + 2) else "")
    if line.is_empty() {
      // A line of spaces may be part of a cue's text, so it ends a block only if another follows.
      is_followed = is_aside(next) or may_have_times(next) or may_have_times(after_next)
      if untrimmed[at].is_empty() or is_followed { is_open = false }
    } else if is_open and edit found.last() is some(block) and not block.ends_before(line, next) {
      block.lines.push(line)
    } else {
      found.push(Block { number: at + 1, lines: [line] })
      is_open = true
    }
  }

  found
}

// A cue is still a cue if the empty line before it is missing.
fn Block.ends_before(self, line: Str, next: Str) -> Bool {
  if is_aside(@lines[0]) { return false }
  is_only_a_label = @lines is [first] and not is_header(first) and not has_times(first)
  (has_times(line) and not is_only_a_label) or (is_number(line) and has_times(next))
}

// Which of a cue's lines has its times, or ought to.
fn times_line(lines: [Str]) -> Int {
  [first, next, ..] = lines else return 0
  if first.contains("-->") { return 0 }
  if has_times(next) or is_number(first) { return 1 }
  if may_have_times(next) and not may_have_times(first) { 1 } else { 0 }
}

fn is_header(line: Str) -> Bool { unicode.words(line).first() == "WEBVTT" }

fn is_aside(line: Str) -> Bool {
  unicode.words(line).first() == "NOTE" or line == "STYLE" or line == "REGION"
}

fn is_number(text: Str) -> Bool {
  not text.is_empty() and text.bytes.all(byte => byte.is_digit())
}

fn begins_with_time(line: Str) -> Bool { line.cut(':') is (first, some(_)) and is_number(first) }

// These two say what a line is meant as, whether or not it can be read.
fn has_times(line: Str) -> Bool { begins_with_time(line) and line.contains("-->") }

fn may_have_times(line: Str) -> Bool { begins_with_time(line) or line.contains("-->") }

// Any settings follow the second time.
fn times_in(line: Str) -> (Int, Int)? {
  (start, rest) = line.cut_text("-->")
  (try time_of(unicode.trim(start)), try time_of(try unicode.words(try rest).first()))
}

// Reads a time such as 01:02:03,004 or 02:03.004.
fn time_of(text: Str) -> Int? {
  (clock, some(fraction)) = text.cut_in(ascii_set(",.")) else return none
  (hours, minutes, seconds) = match clock.split(':').list().map(part => part.parse_digits(10)) {
    [some(h), some(m), some(s)] => (h, m, s)
    [some(m), some(s)] => (0, m, s)
    else => return none
  }

  if minutes >= 60 or seconds >= 60 or fraction.size != 3 { return none }
  within_hour = (minutes * 60 + seconds) * second + (try fraction.parse_digits(10))
  (try hours.checked_mul(3600 * second)).checked_add(within_hour)
}
