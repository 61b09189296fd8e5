// Draws the ways of typing a name that all look the same on a screen or a card.
type Space = Text where it is " " | "  " | "\u{a0}" | "\t"
type Unseen = Text where it is "" | "\u{ad}" | "\u{200b}" | "\u{200e}" | "\u{2060}" | "\u{feff}"

pub data Retyping {
  before: Space?,
  between: Space,
  after: Space?,
  unseen: Unseen,
  unseen_at: u8,
  is_accent_separate: Bool,
}

// `name` has one space, and may have an é.
pub fn Retyping.apply(self, name: Str) -> Text {
  spaced: Text = "{@before else ""}{name.replace(" ", @between)}{@after else ""}"
  typed = if @is_accent_separate { spaced.replace("é", "e\u{301}") } else { spaced }
  start = typed.first_bytes(Int(@unseen_at) % (typed.size + 1))
  "{start}{@unseen}{typed[start.size..]}"
}
