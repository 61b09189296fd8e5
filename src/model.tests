// Plays random shifts against the real server and against a plain model of the brief.
import server/scenarios
import ../share/chutes { Chute }
import ./loans { return_call }
import ./main { play }
import ./materials { send_to }
import ./samples { Plant, sample_plant }
import ./tubs { confirm, tub }

// There are few of each, so that random steps often meet.
type Person = lead | amara | bruno
type Piece = black_tray | foil_pouch

table Kit | number: Int {
  lunch   | 1
  trays   | 2
}

type Step = borrow(Person, Kit) | give_back(Person, Kit) | move(Person, Piece) | fix(Person, Kit)

table line_of(kit: Kit, piece: Piece) -> Int? {
  :lunch | :black_tray => 2
  :lunch | :foil_pouch => 3
  :trays | :black_tray => 3
  :trays | :foil_pouch => none
}

// Each piece moves back and forth between its first chute and Film.
table chute_of(piece: Piece, is_moved: Bool) -> Chute {
  _           | true  => :film
  :black_tray | false => :plastics
  :foil_pouch | false => :residue
}

type Model {
  moved: Set<Piece> = Set(),
  moved_on_card: Map<Kit, Set<Piece>> = Map(),
  holders: Map<Kit, Person> = Map(),
}

fn Model.corrections(self, kit: Kit) -> List<(Int, Chute?)> {
  var found = List<(Int, Chute?)>()
  for piece in Piece.all {
    line = line_of(kit, piece) else continue
    is_moved = @moved.has(piece)
    if is_moved != (@moved_on_card.get(kit)?.has(piece) else false) {
      found.push((line, chute_of(piece, is_moved)))
    }
  }

  found
}

// Returns whether the step is allowed.
fn Model.apply(edit self, step: Step) -> Bool {
  match step {
    :borrow(person, kit) => {
      if @holders.has(kit) or not @corrections(kit).is_empty() { return false }
      @holders[kit] = person
    }
    :give_back(person, kit) => {
      if person != :lead and (@holders.get(kit) else person) != person { return false }
      _ = @holders.swap_remove(kit)
    }
    :move(person, piece) => {
      if person != :lead { return false }
      if not @moved.add(piece) { _ = @moved.swap_remove(piece) }
    }
    :fix(person, kit) => {
      if person != :lead or @holders.has(kit) { return false }
      @moved_on_card[kit] = @moved
    }
  }

  true
}

fn send_step(plant: Plant, model: Model, step: Step) {
  clients = [copy plant.lead, copy plant.amara, copy plant.bruno]
  match step {
    :borrow(person, kit) => clients[Int(person)].send(Server.loans.borrow(kit.number))
    :give_back(person, kit) => clients[Int(person)].send(return_call(plant.lead, kit.number))
    :move(person, piece) =>
      send_to(clients[Int(person)], piece.name, chute_of(piece, not model.moved.has(piece)))
    :fix(person, kit) => confirm(clients[Int(person)], kit.number)
  }
}

type Shift = List<Step> where it.size <= 40

test "the server allows, lends and flags just what the model does" (shift: Shift) with scenarios {
  set_time_limit(5m)
  play(() => {
    plant = sample_plant()
    var model = Model {}
    for step in shift {
      is_refused = send_step(plant, model, step) fails _
      expect model.apply(step) != is_refused
      for kit in Kit.all {
        shown = tub(plant.amara, kit.number)
        expect shown.card.corrections.map(it => (it.number, it.correct?.chute))
          == model.corrections(kit)
        expect shown.loan?.is_mine == model.holders.get(kit).map(holder => holder == :amara)
      }
    }
  })
}
