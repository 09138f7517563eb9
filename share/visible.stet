import unicode

// Text as it reads on a screen. A browser shows a run of spaces as one, and some characters not at
// all.
pub fn text(typed: Str) -> Text {
  drawn = unicode.split_where(typed, unicode.is_default_ignorable).join("")
  unicode.words(drawn).join(" ")
}
