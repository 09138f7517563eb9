// Ways of typing a name that all look the same on a screen.

pub table Gap    | text: Str {
  space          | " "
  two_spaces     | "  "
  tab            | "\t"
  line_break     | "\n"
  no_break_space | "\u{a0}"
  thin_space     | "\u{2009}"
}

// What can come along unseen when a name is pasted.
pub table Unseen   | text: Str {
  nothing          | ""
  zero_width_space | "\u{200b}"
  soft_hyphen      | "\u{ad}"
  direction_mark   | "\u{200e}"
  word_joiner      | "\u{2060}"
  byte_order_mark  | "\u{feff}"
}

pub type Word = post | office | postoffice

pub data Spelling { gap: Gap, unseen: Unseen, is_upper: Bool }

pub fn spelled(words: [Word], spelling: Spelling) -> Text {
  (gap, unseen) = (spelling.gap.text, spelling.unseen.text)
  name = words.map(word => "{unseen}{word.name}{unseen}").join(gap)
  if spelling.is_upper { name.upper_ascii() } else { name }
}
