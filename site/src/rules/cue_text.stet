// What the text of a subtitle says, and who says it.
import unicode

// The text without its tags, on one line.
pub fn name_of(text: Str) -> Text {
  unstyled = without_tags(text, '{', '}', inside => inside.starts_with(`\`))
  plain(without_tags(unstyled, '<', '>', inside => is_tag(inside)))
}

// The name in the first voice tag that has one, as in <v Skipper> or <v.loud Ines>.
pub fn speaker_of(text: Str) -> Text? {
  for piece in text.split('<').list()[1..] {
    (inside, some(_)) = piece.cut('>') else continue
    words = unicode.words(inside)
    if words.size < 2 or not is_tag(inside) or words[0].cut('.').0 is not ("v" | "V") { continue }
    speaker = plain(words[1..].join(" "))
    if not speaker.is_empty() { return speaker }
  }

  none
}

// Music shouldn't dip for a song or for a description of a sound.
pub fn is_speech(name: Str) -> Bool {
  not (name.is_empty() or name.starts_with("♪") or is_one_bracketed_phrase(name))
}

fn is_one_bracketed_phrase(name: Str) -> Bool {
  if not name.starts_with("[") { return false }
  var depth = 0
  for at, byte in name.bytes {
    if byte == '[' { depth += 1 }
    if byte == ']' { depth -= 1 }
    if depth == 0 { return at == name.size - 1 }
  }

  false
}

fn without_tags(text: Str, opener: Ascii, closer: Ascii, is_dropped: fn(Str) -> Bool) -> Text {
  var kept = ""
  for at, piece in text.split(opener).list() {
    if at > 0 and piece.cut(closer) is (inside, some(after)) and is_dropped(inside) {
      kept.add(after)
    } else {
      if at > 0 { kept.push(opener) }
      kept.add(piece)
    }
  }

  kept
}

// SRT doesn't escape its brackets, so those in "1 < 2 > 0" are text. In WebVTT a time is a tag too.
fn is_tag(inside: Str) -> Bool {
  inside.trim_prefix("/").get(0) is some('a'..='z' | 'A'..='Z')
    or (inside.has(':') and inside.bytes.all(byte => byte is '0'..='9' | ':' | '.'))
}

// The ampersand goes last, so that "&amp;lt;" is decoded only once.
fn plain(text: Str) -> Text {
  decoded =
    text.replace("&lt;", "<").replace("&gt;", ">").replace("&nbsp;", " ").replace("&amp;", "&")
  unicode.words(decoded).join(" ")
}
