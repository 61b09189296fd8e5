// Plays shifts against the real server and against the model, and compares them after each step.
import calls { Edit, Seen }
import server/scenarios { TestClient }
import ./account { signed_in }
import ./cards { Correction, Line }
import ./history
import ./loans
import ./main { play }
import ./materials { Material }
import ./model { Deed, Kit, Model, Packing, Person, Piece, Place, Printed }
import ./people { invited }
import ./tubs { Tub }

with scenarios

data Step { person: Person, deed: Deed }

// What the page has fetched, from which it makes its calls.
data Screen { tubs: List<Tub>, materials: List<Material> }

type Shift { clients: List<TestClient>, ids: Map<Piece, Text> = Map(), model: Model = Model {} }

// It starts with two tubs that are ready, and that share the tray.
fn Shift.new() -> Shift {
  var shift = Shift { clients: [signed_in("lead"), invited("amara"), invited("bruno")] }
  lead = copy shift.clients[0]
  _ = lead.send(Server.account.rename(Edit.of("Quality lead", "lead")))
  rules: [(Piece, Printed)] = [
    (:tray, Printed { word: :tray, chute: :film }),
    (:cup, Printed { word: :cup, chute: :paper }),
    (:can, Printed { word: :can, chute: :paper }),
  ]

  for (piece, rule) in rules {
    details = materials.Details { name: rule.word.name, tip: "" }
    shift.ids[piece] = lead.send(Server.materials.add(details, rule.chute))
    shift.model.rules[piece] = rule
  }

  for deed in [Deed.pack(:tray_and_cup), :pack(:everything), :fix(0), :fix(1)] {
    expect shift.take_step(Step { person: :lead, deed })
  }

  shift
}

// Returns whether the step was allowed.
fn Shift.take_step(edit self, step: Step) -> Bool {
  client = copy @clients[Int(step.person)]
  screen = Screen {
    tubs: client.send(Server.tubs.list()),
    materials: client.send(Server.materials.list()),
  }

  is_accepted = @send(client, screen, step.deed) catch e {
    expect e.kind is :invalid | :forbidden | :not_found
    false
  }

  expect is_accepted == @model.apply(step.person, step.deed)
  for person in Person.all { @compare_shelf(person) }
  is_accepted
}

// Returns false if the screen has no tub to do it to.
fn Shift.send(self, client: TestClient, screen: Screen, deed: Deed) -> Bool {
  match deed {
    :borrow(place) => {
      tub = screen.tub_at(place) else return false
      client.send(Server.loans.borrow(tub.number))
    }
    :give_back(place) => {
      tub = screen.tub_at(place) else return false
      client.send(Server.loans.give_back(tub.number, tub.loan?.id else ""))
    }
    :move(piece, chute) =>
      client.send(Server.materials.change_rule(Seen.of(screen.material(@ids[piece])), chute, ""))
    :rename(piece, word) => {
      was = screen.material(@ids[piece]).details
      _ = client.send(Server.materials.update(@ids[piece], Edit.of(was, materials.Details {
        ..was,
        name: word.name,
      })))
    }
    :pack(packing) => _ = client.send(Server.tubs.add(@details(packing)))
    :fix(place) => {
      tub = screen.tub_at(place) else return false
      client.send(Server.tubs.confirm_card(tub.number, Seen.of(tub.card)))
    }
    :repack(place, packing) => {
      tub = screen.tub_at(place) else return false
      _ = client.send(Server.tubs.update(tub.number, Edit.of(tub.details, @details(packing))))
    }
    :retire(place) => {
      tub = screen.tub_at(place) else return false
      client.send(Server.tubs.retire(tub.number, Seen.of(tub.details)))
    }
  }

  true
}

fn Screen.tub_at(self, place: Place) -> Tub? {
  if @tubs.is_empty() { none } else { @tubs[place % @tubs.size] }
}

fn Screen.material(self, id: Str) -> Material {
  @materials.first_where(material => material.id == id) else panic("not listed")
}

fn Shift.details(self, packing: Packing) -> tubs.Details {
  tubs.Details { name: "Kit", about: "", contents: packing.pieces.map(piece => @ids[piece]) }
}

fn Shift.compare_shelf(self, person: Person) {
  shelf = @clients[Int(person)].send(Server.tubs.list())
  expect shelf.map(tub => tub.number) == @model.kits.keys().sorted()
  for tub in shelf {
    kit = @model.kits[tub.number]
    (printed, right) = (lines(kit.card), lines(@model.right_card(kit)))
    expect tub.card.printed == printed and tub.card.correct == right
    expect tub.pieces.map(piece => Line { material: piece.details.name, chute: piece.chute })
      == right
    expect tub.card.corrections
      == [1, 2, 3]
        .map(number => Correction {
          number,
          printed: printed.get(number - 1),
          correct: right.get(number - 1),
        })
        .filter(fix => fix.printed != fix.correct)
    expect tub.loan.map(loan => (loan.holder, loan.is_mine))
      == kit.holder.map(holder => (Text(holder.name), holder == person))
    expect tub.is_ready == @model.is_ready(kit)
  }
}

fn lines(card: [Printed]) -> List<Line> {
  card.map(line => Line { material: line.word.name, chute: line.chute })
}

fn Shift.compare_history(self) {
  entries = @clients[0].send(Server.history.recent()).reversed()
  expect entries.map(it => "{it.person}: {it.action} {it.subject}") == @model.events
}

// Plays the steps, and returns whether each was allowed.
fn play_shift(steps: [Step]) -> List<Bool> {
  var shift = Shift()
  answers = steps.map(step => shift.take_step(step))
  shift.compare_history()
  answers
}

type Steps = List<Step> where it.size <= 60

test "the server allows, lends, flags and records just what the model does" (steps: Steps) {
  set_time_limit(5m)
  play(() => { _ = play_shift(steps) })
}
