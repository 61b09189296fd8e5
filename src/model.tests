// A plain model of the brief and of NOTES.md, which shifts.tests compares the server with. It
// shares no code with the server.
import ../share/chutes { Chute }

// There are few of each, so that random steps often meet.
pub type Person = lead | amara | bruno
pub type Piece = tray | cup | can
pub type Word = tray | cup | can | pouch
pub type Belt = Chute where it is :paper | :film | :metals

// A place on the shelf, which wraps around so that it names a tub while there are any.
pub type Place = Int where 0 <= it <= 2

pub table Packing | pieces: List<Piece> {
  tray_and_cup    | [:tray, :cup]
  cup_and_tray    | [:cup, :tray]
  cup_and_can     | [:cup, :can]
  just_tray       | [:tray]
  everything      | [:tray, :cup, :can]
}

pub type Deed =
  | borrow(Place)
  | give_back(Place)
  | move(Piece, Belt)
  | fix(Place)
  | rename(Piece, Word)
  | pack(Packing)
  | repack(Place, Packing)
  | retire(Place)

pub data Printed { word: Word, chute: Chute }
pub data Kit { packing: Packing, card: List<Printed> = [], holder: Person? = none }

pub data Model {
  rules: Map<Piece, Printed> = Map(),
  kits: Map<Int, Kit> = Map(),
  last_number: Int = 0,
  events: List<Text> = [],
}

pub fn Model.number_at(self, place: Place) -> Int? {
  numbers = @kits.keys().sorted()
  if numbers.is_empty() { none } else { numbers[place % numbers.size] }
}

pub fn Model.right_card(self, kit: Kit) -> List<Printed> {
  kit.packing.pieces.map(piece => @rules[piece])
}

pub fn Model.is_ready(self, kit: Kit) -> Bool {
  kit.holder is none and kit.card == @right_card(kit)
}

// Returns whether the deed is allowed.
pub fn Model.apply(edit self, person: Person, deed: Deed) -> Bool {
  is_lead = person == :lead
  match deed {
    :borrow(place) => {
      number = @number_at(place) else return false
      if not @is_ready(@kits[number]) { return false }
      @kits[number].holder = person
      @record_tub(person, "Borrowed", number)
    }
    :give_back(place) => {
      number = @number_at(place) else return false
      holder = @kits[number].holder else return true
      if holder != person and not is_lead { return false }
      @kits[number].holder = none
      @record_tub(person, "Returned", number)
    }
    :move(piece, chute) => {
      if not is_lead or @rules[piece].chute == chute { return false }
      @rules[piece].chute = chute
      @events.push("{person.name}: Rule changed {@rules[piece].word.name}")
    }
    :rename(piece, word) => {
      if not is_lead or @rules.any((other, rule) => other != piece and rule.word == word) {
        return false
      }

      @rules[piece].word = word
    }
    :pack(packing) => {
      if not is_lead { return false }
      @last_number += 1
      @kits[@last_number] = Kit { packing }
      @record_tub(person, "Tub added", @last_number)
    }
    :fix(place) => {
      number = @number_at(place) else return false
      if not is_lead or @kits[number].holder is not none { return false }
      @kits[number].card = @right_card(@kits[number])
      @record_tub(person, "Card confirmed", number)
    }
    :repack(place, packing) => {
      number = @number_at(place) else return false
      if not is_lead or @kits[number].holder is not none { return false }
      if @kits[number].packing != packing { @record_tub(person, "Tub edited", number) }
      @kits[number].packing = packing
    }
    :retire(place) => {
      number = @number_at(place) else return false
      if not is_lead or @kits[number].holder is not none { return false }
      _ = @kits.swap_remove(number)
      @record_tub(person, "Tub retired", number)
    }
  }

  true
}

fn Model.record_tub(edit self, person: Person, action: Str, number: Int) {
  @events.push("{person.name}: {action} Kit (tub {number})")
}
