// A plain model of the brief and of NOTES.md, which shifts.tests compares the server with. It
// shares no code with the server.
import ../share/chutes { Chute }

// There are few of each, so that random steps often meet.
pub type Person = lead | amara | bruno
pub type Piece = tray | cup | can
pub type Word = tray | cup | can | pouch
pub type Belt = Chute where it is :paper | :film | :metals

// A place on the shelf, which wraps around so that it names a tub while there are any.
pub type Place = Int where 0 <= it <= 2

// Time goes by in periods. A plan is for the start of one, counted from the present one, whose
// start has passed.
pub type Periods = Int where 0 <= it <= 2

pub table Packing | pieces: List<Piece> {
  tray_and_cup    | [:tray, :cup]
  cup_and_tray    | [:cup, :tray]
  cup_and_can     | [:cup, :can]
  just_tray       | [:tray]
  everything      | [:tray, :cup, :can]
}

pub type Deed =
  | borrow(Place)
  | give_back(Place)
  | move(Piece, Belt)
  | fix(Place)
  | rename(Piece, Word)
  | pack(Packing)
  | repack(Place, Packing)
  | retire(Place)
  | set_lead(Person, Bool)
  | plan(Piece, Belt, Periods)
  | cancel_plan(Piece)
  | start_next_period
  | fix_all
  | offer(Place, Person)
  | withdraw(Place)
  | take_over(Place)

pub data Printed { word: Word, chute: Chute }

// `loans` counts the times that it's been borrowed or taken over, which tells one loan from the
// next.
pub data Kit {
  packing: Packing,
  card: List<Printed> = [],
  holder: Person? = none,
  loans: Int = 0,
  offered_to: Person? = none,
}

// `serial` tells one plan from the next.
pub data Planned { chute: Chute, period: Int, planner: Person, serial: Int }

pub data Model {
  leads: List<Person> = [:lead],
  rules: Map<Piece, Printed> = Map(),
  moves: Map<Piece, Int> = Map(),
  plans: Map<Piece, Planned> = Map(),
  period: Int = 0,
  kits: Map<Int, Kit> = Map(),
  last_number: Int = 0,
  events: List<Text> = [],
}

pub fn Model.number_at(self, place: Place) -> Int? {
  numbers = @kits.keys().sorted()
  if numbers.is_empty() { none } else { numbers[place % numbers.size] }
}

pub fn Model.right_card(self, kit: Kit) -> List<Printed> {
  kit.packing.pieces.map(piece => @rules[piece])
}

pub fn Model.is_ready(self, kit: Kit) -> Bool {
  kit.holder is none and kit.card == @right_card(kit)
}

// Returns the library as it will be in that period, if nobody does anything meanwhile.
pub fn Model.in_period(self, period: Int) -> Model {
  var later = copy self
  while later.period < period { _ = later.apply(:lead, :start_next_period, self) }
  later
}

// Returns whether the deed is allowed. `seen` is the library as the person's screen shows it.
pub fn Model.apply(edit self, person: Person, deed: Deed, seen: Model) -> Bool {
  is_lead = @leads.has(person)
  match deed {
    :borrow(place) => {
      number = seen.number_at(place) else return false
      kit = copy (@kits.get(number) else return false)
      if not @is_ready(kit) { return false }
      @kits[number] = Kit { ..kit, holder: person, loans: kit.loans + 1 }
      @record_tub(person, "Borrowed", number)
    }
    :give_back(place) => {
      number = seen.number_at(place) else return false
      holder = seen.kits[number].holder else return true
      if @number_still_out(place, seen) is none { return true }  // That loan is already over.
      if holder != person and not is_lead { return false }
      @kits[number].holder = none
      @kits[number].offered_to = none
      whose = if holder == person { "" } else { " from {holder.name}" }
      @events.push("{person.name}: Returned Kit (tub {number}){whose}")
    }
    :offer(place, colleague) => {
      number = @number_still_out(place, seen) else return false
      if @kits[number].holder != person or colleague == person { return false }
      @kits[number].offered_to = colleague
    }
    :withdraw(place) => {
      number = @number_still_out(place, seen) else return false
      if @kits[number].holder != person { return false }
      @kits[number].offered_to = none
    }
    :take_over(place) => {
      number = @number_still_out(place, seen) else return false
      kit = copy @kits[number]
      from = kit.holder else return false
      if kit.offered_to != person or kit.card != @right_card(kit) { return false }
      @kits[number] = Kit { ..kit, holder: person, loans: kit.loans + 1, offered_to: none }
      @events.push("{person.name}: Taken over Kit (tub {number}) from {from.name}")
    }
    :move(piece, chute) => {
      if not is_lead or @rules[piece].chute == chute or @is_behind(seen, piece) { return false }
      @move(person, piece, chute)
      if @plans.get(piece)?.chute == chute {
        _ = @plans.swap_remove(piece)
        @record_piece(person, "Plan ended early", piece)
      }
    }
    :plan(piece, chute, ahead) => {
      if not is_lead or @rules[piece].chute == chute or @is_behind(seen, piece) { return false }
      period = seen.period + ahead
      if period <= @period { return false }
      @record_piece(person, if @plans.has(piece) { "Plan replaced" } else { "Plan made" }, piece)
      @plans[piece] = Planned { chute, period, planner: person, serial: @events.size }
    }
    :cancel_plan(piece) => {
      if not is_lead or not @plans.has(piece) or @is_behind(seen, piece) { return false }
      _ = @plans.swap_remove(piece)
      @record_piece(person, "Plan cancelled", piece)
    }
    :start_next_period => {
      @period += 1
      for piece in Piece.all {
        if @plans.get(piece)?.period != @period { continue }
        plan = @plans.swap_remove(piece) else continue
        @move(plan.planner, piece, plan.chute)
      }
    }
    :fix_all => {
      if not is_lead { return false }
      for place in 0..min(seen.kits.size, 3) { _ = @apply(person, :fix(place), seen) }
    }
    :rename(piece, word) => {
      if not is_lead or seen.rules[piece].word != @rules[piece].word { return false }
      if @rules.any((other, rule) => other != piece and rule.word == word) { return false }
      if @rules[piece].word != word { @events.push("{person.name}: Material renamed {word.name}") }
      @rules[piece].word = word
    }
    :pack(packing) => {
      if not is_lead { return false }
      @last_number += 1
      @kits[@last_number] = Kit { packing }
      @record_tub(person, "Tub added", @last_number)
    }
    :fix(place) => {
      number = @number_to_change(person, place, seen) else return false
      (kit, shown) = (copy @kits[number], seen.kits[number])
      if shown.card != kit.card or seen.right_card(shown) != @right_card(kit) { return false }
      @kits[number].card = seen.right_card(shown)
      @record_tub(person, "Card confirmed", number)
    }
    :repack(place, packing) => {
      number = @number_to_change(person, place, seen) else return false
      if seen.kits[number].packing != @kits[number].packing { return false }
      if @kits[number].packing != packing { @record_tub(person, "Tub edited", number) }
      @kits[number].packing = packing
    }
    :retire(place) => {
      number = @number_to_change(person, place, seen) else return false
      if seen.kits[number].packing != @kits[number].packing { return false }
      _ = @kits.swap_remove(number)
      @record_tub(person, "Tub retired", number)
    }
    :set_lead(other, is_made_lead) => {
      if not is_lead or other == person { return false }
      @leads.retain(lead => lead != other)
      if is_made_lead { @leads.push(other) }
    }
  }

  true
}

// Returns none unless the tub is out on the loan that the screen shows.
fn Model.number_still_out(self, place: Place, seen: Model) -> Int? {
  number = try seen.number_at(place)
  kit = try @kits.get(number)
  if kit.holder is not none and kit.loans == seen.kits[number].loans { number } else { none }
}

fn Model.is_behind(self, seen: Model, piece: Piece) -> Bool {
  seen.rules[piece] != @rules[piece]
    or seen.moves.get(piece) != @moves.get(piece)
    or seen.plans.get(piece) != @plans.get(piece)
}

fn Model.move(edit self, person: Person, piece: Piece, chute: Chute) {
  @rules[piece].chute = chute
  @moves.get_or_insert(piece, 0) += 1
  @record_piece(person, "Rule changed", piece)
}

fn Model.record_piece(edit self, person: Person, action: Str, piece: Piece) {
  @events.push("{person.name}: {action} {@rules[piece].word.name}")
}

// Returns none unless the person is a lead and the tub is on the shelf.
fn Model.number_to_change(self, person: Person, place: Place, seen: Model) -> Int? {
  number = try seen.number_at(place)
  kit = try @kits.get(number)
  if @leads.has(person) and kit.holder is none { number } else { none }
}

fn Model.record_tub(edit self, person: Person, action: Str, number: Int) {
  @events.push("{person.name}: {action} Kit (tub {number})")
}
