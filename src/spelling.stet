// People tell things apart by how their names look, so what can't be seen mustn't count.
import unicode

// Returns the name without stray spaces or invisible characters, and with each accent joined on.
pub fn tidy(name: Str) -> Text {
  kept = keep_chars(name, c => not unicode.is_default_ignorable(c) or shapes_its_neighbor(c))
  unicode.nfc(unicode.words(kept).join(" "))
}

// Whether two names differ only in case, spacing or what can't be seen.
pub fn are_alike(a: Str, b: Str) -> Bool { name_key(a) == name_key(b) }

fn name_key(name: Str) -> Text {
  unicode.name_key(tidy(keep_chars(name, c => not shapes_its_neighbor(c))))
}

// The joiners and variation selectors, which some scripts and emoji need.
fn shapes_its_neighbor(c: Char) -> Bool { c is '\u{200c}' | '\u{200d}' | '\u{fe00}'..='\u{fe0f}' }

fn keep_chars(text: Str, is_kept: fn(Char) -> Bool) -> Text {
  var kept = ""
  for c in text.chars {
    if is_kept(c) { kept.push_char(c) }
  }

  kept
}

expect tidy(" Black \u{200b} tray\u{a0}") == "Black tray"
expect tidy("\u{267b}\u{fe0f} bag") == "\u{267b}\u{fe0f} bag"
expect are_alike("Black tray", "BLACK\u{200d} tray") and not are_alike("Café cup", "Cafe cup")
