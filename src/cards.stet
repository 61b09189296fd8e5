// Answer cards, and what it takes to bring one up to date.
import ../share/chutes { Chute }

// One line of a card, in the words that are printed on it.
pub data Line { material: Text, chute: Chute }

// A line to fix, counting from 1. `printed` is none if the card lacks that line, and `correct` is
// none if it shouldn't have it.
pub data Correction { key number: Size, printed: Line?, correct: Line? }

// Compares what a card says with what it should say.
pub fn corrections(printed: [Line], correct: [Line]) -> List<Correction> {
  claim result.is_empty() == (printed == correct)

  // No wrong line is missed.
  claim every i in 0..max(printed.size, correct.size) {
    printed.get(i) == correct.get(i) or any fix in result { fix.number == i + 1 }
  }

  // Nobody is sent to a line that's right, or given the wrong words for one.
  claim every fix in result {
    fix.printed != fix.correct
      and fix.printed == printed.get(fix.number - 1)
      and fix.correct == correct.get(fix.number - 1)
  }

  // They're in the card's order, and none comes twice.
  claim every i in 1..result.size { result[i - 1].number < result[i].number }

  var fixes = List<Correction>()
  for i in 0..max(printed.size, correct.size) {
    if printed.get(i) != correct.get(i) {
      fixes.push(Correction { number: i + 1, printed: printed.get(i), correct: correct.get(i) })
    }
  }

  fixes
}
