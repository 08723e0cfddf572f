test "a name has no tags, and is on one line" {
  expect name_of(`{\an8}<i>The harbor</i>` + "\nwakes") == "The harbor wakes"
  expect name_of(`<font color="#ff0">a</font><00:01.500><c.loud>b</c>{\i1\b1}c`) == "abc"
  expect name_of(" \t a \u{a0}&nbsp;\u{3000}<b> </b>b\n") == "a b"
  expect name_of("<i></i>") == ""
}

test "entities are decoded once, after the tags have gone" {
  expect name_of("<v.loud Ines>Fish &amp; chips &lt;hot&gt;") == "Fish & chips <hot>"
  expect name_of("&amp;lt; &amp;amp; &quot; R&D") == "&lt; &amp; &quot; R&D"
}

test "brackets that aren't a tag stay in the name" {
  text = each("1 < 2 > 0", "I <3 you >", "a <b", "<>", `{sic}`, `{\an8`, "go -->")
  expect name_of(text) == text
  expect name_of("x < <i>y</i>") == "x < y"
}

test "the first voice tag names the speaker" {
  expect speaker_of("<v SKIPPER>Rain</v> <v Ines>or shine") == "SKIPPER"
  expect speaker_of("<i>Well,\n<v.loud.first\t Tom  &amp; Ines >fish") == "Tom & Ines"
  expect speaker_of("<v><v &nbsp;><v Ines>fish") == "Ines"
  expect speaker_of(each("", "v Ines>", "<v Ines", "< v Ines>", "<video Ines>", "&lt;v Ines&gt;"))
    is none
}

test "a song, or just one phrase in square brackets, isn't speech" {
  expect ["", "♪ la la ♪", "♪", "[gulls cry]", "[]", "[gulls [far off] cry]"].all(
    name => not is_speech(name)
  )
  expect [
    "[softly] Home by [noon]",
    "[a][b]",
    "[softly] Home",
    "Home [noon]",
    "la ♪",
    "[",
    "(ah)",
  ].all(name => is_speech(name))
}
