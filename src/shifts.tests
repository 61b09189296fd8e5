// Plays shifts against the real server and against the model, and compares them after each step.
import calls { Edit, Seen }
import tasks
import test_tabs { css }
import server/scenarios { TestClient, kill, start, wait }
import ../share/chutes { Chute }
import ./account
import ./cards { Correction, Line }
import ./loans
import ./main { play }
import ./materials { Material }
import ./model { Deed, Kit, Model, Packing, Person, Piece, Place, Printed }
import ./offers
import ./people
import ./plans
import ./tubs { Tub }
import ./helpers/accounts { id_of, invited, signed_in }
import ./helpers/clock { jump_to, march }
import ./helpers/events { events }

with scenarios, test_tabs

// How many of the steps that were allowed the person's screen has missed.
type Lag = Int where 0 <= it <= 3

data Step { person: Person, deed: Deed, lag: Lag = 0 }

fn by(person: Person, deed: Deed) -> Step { Step { person, deed } }

// A period is an hour, from 09:00 on 1 March.
fn start_of(period: Int) -> Moment { march(1, "09:00") + 1h * period }

// What the page has fetched, from which it makes its calls, and the model as it was then.
data Screen { tubs: List<Tub>, materials: List<Material>, model: Model }

type Shift {
  clients: List<TestClient>,
  ids: Map<Piece, Text> = Map(),
  user_ids: List<Text> = [],
  model: Model = Model {},
  screens: List<Screen> = [],
}

// It starts with two tubs that are ready, and that share the tray.
fn Shift.new() -> Shift {
  var shift = Shift { clients: [signed_in("lead"), invited("amara"), invited("bruno")] }
  lead = copy shift.clients[0]
  _ = lead.send(Server.account.rename(Edit.of("Quality lead", "lead")))
  rules: [(Piece, Printed)] = [
    (:tray, Printed { word: :tray, chute: :film }),
    (:cup, Printed { word: :cup, chute: :paper }),
    (:can, Printed { word: :can, chute: :paper }),
  ]

  for (piece, rule) in rules {
    details = materials.Details { name: rule.word.name, tip: "" }
    shift.ids[piece] = lead.send(Server.materials.add(details, rule.chute))
    shift.model.rules[piece] = rule
  }

  shift.user_ids = Person.all.map(person => id_of(lead, person.name))
  shift.keep_screen()
  for deed in [Deed.pack(:tray_and_cup), :pack(:everything), :fix(0), :fix(1)] {
    expect shift.take_step(Step { person: :lead, deed })
  }

  shift
}

fn Shift.keep_screen(edit self) {
  reader = copy @clients[0]
  @screens.push(Screen {
    tubs: reader.send(Server.tubs.list()),
    materials: reader.send(Server.materials.list()),
    model: @model,
  })
}

// Returns whether the step was allowed.
fn Shift.take_step(edit self, step: Step) -> Bool {
  wait(1s)  // so that two changes of a rule never look alike
  screen = copy @screens[@screens.size - 1 - step.lag]
  is_accepted = @is_accepted(step, screen)
  expect is_accepted == @model.apply(step.person, step.deed, screen.model)
  for person in Person.all { @compare_shelf(person) }
  if is_accepted { @keep_screen() }
  is_accepted
}

fn Shift.is_accepted(self, step: Step, screen: Screen) -> Bool {
  @send(@clients[Int(step.person)], screen, step.deed) catch e {
    // A store rule that's broken would refuse it too, but as the server's own fault.
    expect e.kind is :invalid | :forbidden | :not_found or e.code == "changed_elsewhere"
    false
  }
}

// Returns false if the screen has no tub to do it to.
fn Shift.send(self, client: TestClient, screen: Screen, deed: Deed) -> Bool {
  match deed {
    :borrow(place) => {
      tub = screen.tub_at(place) else return false
      client.send(Server.loans.borrow(tub.number))
    }
    :give_back(place) => {
      tub = screen.tub_at(place) else return false
      _ = client.send(Server.loans.give_back(tub.number, tub.loan?.id else ""))
    }
    :offer(place, colleague) => {
      tub = screen.tub_at(place) else return false
      client.send(Server.offers.make(tub.number, tub.loan?.id else "", @user_ids[Int(colleague)]))
    }
    :withdraw(place) => {
      tub = screen.tub_at(place) else return false
      client.send(Server.offers.withdraw(tub.number, tub.loan?.id else ""))
    }
    :take_over(place) => {
      tub = screen.tub_at(place) else return false
      client.send(Server.offers.take_over(tub.number, tub.loan?.id else ""))
    }
    :move(piece, chute) =>
      client.send(Server.materials.change_rule(Seen.of(screen.material(@ids[piece])), chute, ""))
    :rename(piece, word) => {
      was = screen.material(@ids[piece]).details
      _ = client.send(Server.materials.update(@ids[piece], Edit.of(was, materials.Details {
        ..was,
        name: word.name,
      })))
    }
    :pack(packing) => _ = client.send(Server.tubs.add(@details(packing)))
    :fix(place) => {
      tub = screen.tub_at(place) else return false
      client.send(Server.tubs.confirm_card(tub.number, Seen.of(tub.card)))
    }
    :repack(place, packing) => {
      tub = screen.tub_at(place) else return false
      _ = client.send(Server.tubs.update(tub.number, Edit.of(tub.details, @details(packing))))
    }
    :retire(place) => {
      tub = screen.tub_at(place) else return false
      client.send(Server.tubs.retire(tub.number, Seen.of(tub.details)))
    }
    :set_lead(other, is_lead) => _ = client.send(
      Server.people.set_role(@user_ids[Int(other)], if is_lead { :lead } else { :trainer })
    )
    :plan(piece, chute, ahead) => {
      at = start_of(screen.model.period + ahead)
      client.send(Server.plans.set(Seen.of(screen.material(@ids[piece])), chute, at, ""))
    }
    :cancel_plan(piece) => client.send(Server.plans.cancel(Seen.of(screen.material(@ids[piece]))))
    :start_next_period => {
      jump_to(start_of(@model.period + 1))
      wait(3s)
    }
    :fix_all => {
      ticked = Map.of(screen.tubs[..min(screen.tubs.size, 3)], tub => (tub.number, tub.card))
      _ = client.send(Server.tubs.confirm_cards(ticked))
    }
  }

  true
}

fn Screen.tub_at(self, place: Place) -> Tub? {
  if @tubs.is_empty() { none } else { @tubs[place % @tubs.size] }
}

fn Screen.material(self, id: Str) -> Material {
  @materials.first_where(material => material.id == id) else panic("not listed")
}

fn Shift.details(self, packing: Packing) -> tubs.Details {
  tubs.Details { name: "Kit", about: "", contents: packing.pieces.map(piece => @ids[piece]) }
}

fn Shift.compare_shelf(self, person: Person) {
  shelf = @clients[Int(person)].send(Server.tubs.list())
  expect shelf.map(tub => tub.number) == @model.kits.keys().sorted()
  for tub in shelf {
    kit = @model.kits[tub.number]
    (printed, right) = (lines(kit.card), lines(@model.right_card(kit)))
    expect tub.card.printed == printed and tub.card.correct == right
    expect tub.pieces.map(piece => Line { material: piece.details.name, chute: piece.chute })
      == right
    expect tub.card.corrections
      == [1, 2, 3]
        .map(number => Correction {
          number,
          printed: printed.get(number - 1),
          correct: right.get(number - 1),
        })
        .filter(fix => fix.printed != fix.correct)
    expect tub.loan.map(loan => (loan.holder, loan.is_mine))
      == kit.holder.map(holder => (Text(holder.name), holder == person))
    expect (tub.loan?.offer).map(offer => (offer.colleague, offer.is_for_me))
      == kit.offered_to.map(colleague => (Text(colleague.name), colleague == person))
    expect tub.is_ready == @model.is_ready(kit)
    expect tub.pieces.map(piece => piece.plan.map(plan => (plan.chute, plan.at)))
      == kit.packing.pieces.map(
        piece => @model.plans.get(piece).map(plan => (plan.chute, start_of(plan.period)))
      )
  }
}

fn lines(card: [Printed]) -> List<Line> {
  card.map(line => Line { material: line.word.name, chute: line.chute })
}

// Words the server's history as the model does.
fn Shift.recorded(self) -> List<Text> {
  events(@clients[0]).map(it => {
    from = it.old_holder.map(name => " from {name}") else ""
    "{it.person}: {it.action.label} {it.subject}{from}"
  })
}

// Reads what the page makes of the shelf, which no claim covers.
fn Shift.compare_page(self, person: Person) {
  tab = @clients[Int(person)].open_tab("/")
  kits = @model.kits.keys().sorted().map(number => @model.kits[number])
  for i, kit in kits {
    expect (tab.count(css(".tile:nth-child({i + 1}) button")) == 1) == @model.is_ready(kit)
  }

  held = kits.filter(kit => kit.holder == person)
  expect (tab.count(css(".alert")) == 1) == held.any(kit => kit.card != @model.right_card(kit))
  tab.visit("/loans")
  offered = kits.filter(kit => kit.offered_to == person)
  expect tab.count(css(".tub-panel")) == held.size + offered.size
  expect tab.count(css("button", text: "Take over"))
    == offered.count(kit => kit.card == @model.right_card(kit))
  expect tab.texts(css(".correction"))
    == held.flat_map(kit => instructions(kit.card, @model.right_card(kit)))
  tab.close()
}

// What's printed for a planned time has to be what the cards will need to say by then.
fn Shift.compare_printouts(self) {
  tab = @clients[Int(@model.leads[0])].open_tab("/cards")
  periods = Set.of(@model.plans.values().map(plan => plan.period)).keys().sorted()
  expect tab.count(css(".planned li")) == periods.size
  for i, period in periods {
    later = @model.in_period(period)
    kits = @model.kits.keys()
      .sorted()
      .map(number => @model.kits[number])
      .filter(kit => kit.packing.pieces.any(piece => @model.plans.get(piece)?.period == period))
    if kits.is_empty() { continue }
    tab.click(css(".planned li:nth-child({i + 1}) button"))
    printed = kits.flat_map(kit => later.right_card(kit))
    expect tab.texts(css(".card-sheet .material")) == printed.map(line => Text(line.word.name))
    expect tab.texts(css(".card-sheet .chute-tag")) == printed.map(line => Text(line.chute.label))
    tab.click("Close")
  }

  tab.close()
}

// A tub that's out has a line for each piece, since it can't be repacked.
fn instructions(card: [Printed], right: [Printed]) -> List<Text> {
  var found = List<Text>()
  for i, was in card {
    (correct, line) = (right[i], "Line {i + 1}")
    if correct.word != was.word {
      found.push(
        "{line}: Change “{was.word.name} → {was.chute.label}” to “{correct.word.name} → {correct.chute.label}”."
      )
    } else if correct.chute != was.chute {
      found.push(
        "{line}: {correct.word.name} now goes to {correct.chute.label} instead of {was.chute.label}."
      )
    }
  }

  found
}

// All that was accepted has to outlast a crash.
fn Shift.finish(self) {
  kill()
  start([])
  expect @recorded() == @model.events
  for person in Person.all {
    @compare_shelf(person)
    @compare_page(person)
  }

  @compare_printouts()
}

// Evenly drawn steps are mostly refused, or leave every tub flagged, so that few are ever lent. So
// half of them are a lead's, and each follows a routine one from a screen that's up to date.
type Routine = borrow | give_back | fix
data Draw { routine: Routine, place: Place, step: Step, is_by_a_lead: Bool, passes_on: Bool }
type Draws = List<Draw> where 10 <= it.size <= 30

// Returns the next step in passing the tub on, if it's out.
fn passing_on(model: Model, draw: Draw) -> Step? {
  kit = model.kits[try model.number_at(draw.place)]
  if kit.offered_to is some(colleague) { return by(colleague, :take_over(draw.place)) }
  holder = try kit.holder
  by(holder, :offer(draw.place, Person.all[(Int(holder) + 1) % 3]))
}

test "the server allows, lends, flags and records just what the model does" (draws: Draws) {
  set_time_limit(5m)
  play(() => {
    var shift = Shift()
    for draw in draws {
      lead = shift.model.leads[0]
      _ = shift.take_step(match draw.routine {
        :borrow => by(draw.step.person, :borrow(draw.place))
        :give_back => by(lead, :give_back(draw.place))
        :fix => by(lead, :fix(draw.place))
      })

      if draw.passes_on and passing_on(shift.model, draw) is some(step) {
        _ = shift.take_step(step)
      }

      _ = shift.take_step(
        if draw.is_by_a_lead { Step { ..draw.step, person: lead } } else { draw.step }
      )
    }

    shift.finish()
  })
}

// The shifts below are ones that chance seldom reaches. Each step says whether it's allowed, which
// checks the model too.
fn play_script(script: [(Step, Bool)]) {
  play(() => {
    var shift = Shift()
    for (step, is_allowed) in script { expect shift.take_step(step) == is_allowed }
    shift.finish()
  })
}

fn may(person: Person, deed: Deed, lag: Lag = 0) -> (Step, Bool) {
  (Step { person, deed, lag }, true)
}

fn may_not(person: Person, deed: Deed, lag: Lag = 0) -> (Step, Bool) {
  (Step { person, deed, lag }, false)
}

test "a material goes to a third chute, and another is renamed, while their tubs are out" {
  play_script([
    may(:amara, :borrow(0)),
    may(:bruno, :borrow(1)),
    may(:lead, :move(:tray, :paper)),
    may(:lead, :move(:tray, :metals)),
    may(:lead, :rename(:can, :pouch)),
    may_not(:lead, :fix(0)),
  ])
}

test "a confirmation from a screen that's behind doesn't cover a third chute, a name or a repacking" {
  play_script([
    may(:lead, :move(:tray, :paper)),
    may(:lead, each(Deed.move(:tray, :metals), :rename(:cup, :pouch), :repack(0, :cup_and_tray))),
    may_not(:lead, :fix(0), lag: 1),
    may_not(:amara, :borrow(0)),
    may(:lead, :fix(0)),
    may(:amara, :borrow(0)),
  ])
}

test "two materials that swap names flag their lines, though every name is still on the card" {
  play_script([
    may_not(:lead, :rename(:cup, :can)),
    may(:lead, :rename(:cup, :pouch)),
    may(:lead, :rename(:can, :cup)),
    may(:lead, :rename(:cup, :can)),
    may_not(:amara, :borrow(1)),
  ])
}

test "a screen that's behind can't end a later loan, or reach the tub that took a retired one's place" {
  play_script([
    may(:amara, :borrow(0)),
    may(:amara, :give_back(0)),
    may(:bruno, :borrow(0)),
    may(:lead, :give_back(0), lag: 2),
    may(:bruno, :give_back(0)),
    may(:lead, :retire(0)),
    may_not(:amara, :borrow(0), lag: 1),
    may(:bruno, :give_back(0), lag: 2),
    may(:lead, :pack(:just_tray)),
    may_not(:amara, :borrow(1)),
  ])
}

test "a lead's screen that's behind can't undo or retire what another lead has done" {
  play_script([
    may(:lead, :set_lead(:amara, true)),
    may(:amara, :repack(0, :cup_and_can)),
    may_not(:lead, :repack(0, :just_tray), lag: 1),
    may_not(:lead, :retire(0), lag: 1),
    may(:amara, :rename(:tray, :pouch)),
    may_not(:lead, :rename(:tray, :tray), lag: 1),
    may(:amara, :move(:cup, :film)),
    may(:amara, :move(:cup, :paper)),
    may_not(:lead, :move(:cup, :metals), lag: 2),
  ])
}

test "the lead's powers go with the role, and a former lead can still return their own tub" {
  play_script([
    may(:lead, :borrow(0)),
    may(:bruno, :borrow(1)),
    may_not(:amara, :set_lead(:amara, true)),
    may(:lead, :set_lead(:amara, true)),
    may(:amara, :set_lead(:lead, false)),
    may_not(:amara, :set_lead(:amara, false)),
    may_not(:lead, :move(:tray, :paper), lag: 1),
    may(:amara, :move(:tray, :paper)),
    may_not(:lead, :give_back(1)),
    may(:lead, :give_back(0)),
    may_not(:lead, :fix(0)),
    may(:amara, :fix(0)),
  ])
}

test "plans are made, replaced, ended and carried out, as leads change and screens fall behind" {
  play_script([
    may(:lead, :set_lead(:amara, true)),
    may(:amara, :plan(:tray, :paper, 2)),
    may_not(:lead, :plan(:tray, :metals, 1), lag: 1),
    may(:lead, :plan(:cup, :film, 1)),
    may(:amara, :plan(:cup, :metals, 1)),
    may(:lead, :plan(:can, :film, 1)),
    may(:lead, :set_lead(:amara, false)),
    may_not(:amara, :cancel_plan(:cup)),
    may(:bruno, :borrow(1)),
    may(:bruno, :start_next_period),
    may_not(:lead, :cancel_plan(:cup), lag: 1),
    may(:lead, :fix_all),
    may(:amara, :borrow(0)),
    may(:lead, :move(:tray, each(Chute.paper, Chute.metals))),
    may(:lead, :plan(:cup, :paper, 2)),
  ])
}

test "a tub is passed round, as screens fall behind and its card goes out of date" {
  play_script([
    may(:amara, :borrow(0)),
    may(:amara, :offer(0, :bruno)),
    may(:amara, :offer(0, :lead)),
    may_not(:bruno, :take_over(0), lag: 1),
    may(:lead, :take_over(0)),
    may_not(:amara, :withdraw(0), lag: 1),
    may(:lead, :offer(0, :amara)),
    may(:amara, :take_over(0)),
    may_not(:amara, :offer(0, :bruno), lag: 3),
    may(:amara, :give_back(0), lag: 3),
    may(:amara, :offer(0, :bruno)),
    may(:lead, :borrow(1)),
    may(:lead, :offer(1, :bruno)),
    may(:lead, :rename(:can, :pouch)),
    may_not(:bruno, :take_over(1)),
  ])
}

// Sends two steps at once. The answers, the history and the shelf have to be as if one came first.
fn Shift.race(self, steps: [Step]) {
  screen = copy @screens[@screens.size - 1]
  simulate(only: [], () => {
    answers = tasks.map_index(2, i => @is_accepted(steps[i], screen))
    recorded = @recorded()
    var outcomes = List<Model>()
    for order in [[0, 1], [1, 0]] {
      var after = copy @model
      has_same_answers =
        order.all(i => after.apply(steps[i].person, steps[i].deed, screen.model) == answers[i])
      if has_same_answers and after.events == recorded { outcomes.push(after) }
    }

    expect not outcomes.is_empty()
    Shift { ..self, model: outcomes[0] }.compare_shelf(:bruno)
  })
}

// Amara is a second lead, Bruno has the second tub, and the first is ready.
fn play_race(first: Step, second: Step) {
  play(() => {
    var shift = Shift()
    expect shift.take_step(by(:lead, :set_lead(:amara, true)))
    expect shift.take_step(by(:bruno, :borrow(1)))
    shift.race([first, second])
  })
}

test "someone borrows a tub just as it's repacked or retired, or its holder returns it" {
  set_time_limit(5m)
  (other, place) = each(
    (by(:lead, :repack(0, :just_tray)), 0),
    (by(:lead, :retire(0)), 0),
    (by(:bruno, :give_back(1)), 1),
  )
  play_race(by(:amara, :borrow(place)), other)
}

test "a lead changes a rule just as another changes it, confirms a card or demotes them" {
  set_time_limit(5m)
  other = each(Deed.move(:tray, :metals), :fix(0), :set_lead(:lead, false))
  play_race(by(:lead, :move(:tray, :paper)), by(:amara, other))
}

test "a holder returns a tub just as the lead checks it in" {
  set_time_limit(5m)
  play_race(by(:bruno, :give_back(1)), by(:lead, :give_back(1)))
}

test "of two leads who demote each other at once, one is left" {
  set_time_limit(5m)
  play_race(by(:lead, :set_lead(:amara, false)), by(:amara, :set_lead(:lead, false)))
}

test "a colleague takes a tub over just as it's returned, offered elsewhere, flagged or asked for" {
  set_time_limit(5m)
  other = each(
    by(:bruno, :give_back(1)),
    by(:lead, :give_back(1)),
    by(:bruno, :withdraw(1)),
    by(:bruno, :offer(1, :lead)),
    by(:lead, :move(:tray, :paper)),
    by(:lead, :borrow(1)),
  )
  play(() => {
    var shift = Shift()
    expect shift.take_step(by(:bruno, :borrow(1)))
    expect shift.take_step(by(:bruno, :offer(1, :amara)))
    shift.race([by(:amara, :take_over(1)), other])
  })
}
