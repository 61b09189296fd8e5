// Finds the tubs that a search of the history names by their numbers.
import unicode
import ../../src/history { Entry }

// Two words of a search, such as "(tub 2)". `number` is none if it's too large for any tub.
pub data NamedTub { words: Text, number: Int? }

const punctuation = ascii_set(`()[]"'#,.:;!?`)

pub fn tubs_named_in(search: Str) -> List<NamedTub> {
  words = unicode.words(search)
  var named = List<NamedTub>()
  for i in 1..words.size {
    (label, digits) = (words[i - 1].trim_chars(punctuation), words[i].trim_chars(punctuation))
    is_number = not digits.is_empty() and digits.bytes.all(c => c.is_digit())
    if label.lower_ascii() == "tub" and is_number {
      named.push(NamedTub { words: "{words[i - 1]} {words[i]}", number: digits.to_int() })
    }
  }

  named
}

pub fn NamedTub.has_entry(self, entry: Entry) -> Bool {
  @number is not none and @number == entry.tub_number
}
