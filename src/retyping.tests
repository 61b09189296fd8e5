// Draws the ways of typing a name that all look the same on a screen or a card.
table Space | text: Str {
  single    | " "
  double    | "  "
  no_break  | "\u{a0}"
  tab       | "\t"
}

table Unseen       | text: Str {
  soft_hyphen      | "\u{ad}"
  zero_width_space | "\u{200b}"
  direction_mark   | "\u{200e}"
  word_joiner      | "\u{2060}"
  byte_order_mark  | "\u{feff}"
}

pub data Retyping {
  before: Space?,
  between: Space,
  after: Space?,
  unseen: Unseen?,
  unseen_at: u8,
  is_accent_separate: Bool,
}

// `name` has one space, and may have an é.
pub fn Retyping.apply(self, name: Str) -> Text {
  spaced: Text = "{@before?.text else ""}{name.replace(" ", @between.text)}{@after?.text else ""}"
  typed = if @is_accent_separate { spaced.replace("é", "e\u{301}") } else { spaced }
  start = typed.first_bytes(Int(@unseen_at) % (typed.size + 1))
  "{start}{@unseen?.text else ""}{typed[start.size..]}"
}
