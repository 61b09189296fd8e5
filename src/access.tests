import server/access_test { Customer }
import server/scenarios { Reply, TestClient, anonymous }
import server/two_worlds
import ./loans
import ./main { play }
import ./materials
import ./offers
import ./people
import ./tubs
import ./helpers/accounts { accepts, id_of, invite, invited, signed_in }
import ./helpers/lending { return_call }
import ./helpers/plant { Plant, confirm, sample_plant, tub }

// This fails if a trainer can see or change what's another's, or use what's only for the quality
// lead. It finds each export by itself. What's meant for everyone is listed as `:shared`.
test "each route keeps users apart" with scenarios {
  set_time_limit(5m)
  access_test.run(play, set_up_users, [
    :shared("/_calls/reset/*"),
    :shared("/_calls/materials/list"),
    :shared("/_calls/tubs/list"),
    :shared("/_calls/tubs/one"),
    :shared("/_calls/loans/borrow"),
    :shared_reply("/_calls/loans/give_back"),  // It names the tub's holder, as the shelf does.
    :shared("/_calls/offers/colleagues"),
    :shared("/_calls/history/recent"),
  ])
}

// The test above lets a `:shared` route send anything. This one plays a scene twice, changing only
// a secret, and fails if any route then sends an outsider something different.
test "only the lead can tell what someone's email address is" with scenarios {
  set_time_limit(5m)
  two_worlds.run(play, worlds => {
    (lead, bo) = (signed_in("lead"), invited("bo"))
    _ = worlds.secretly_either(
      owner: lead,
      outsiders: [bo, anonymous()],
      () => lead.post_call(Server.people.invite("Ann", "ann@example.com", :trainer)),
      () => lead.post_call(Server.people.invite("Ann", "amy@example.com", :trainer)),
    )
    for outsider in [copy bo, anonymous()] { try_passing_on(outsider, 1, "", "") }
  })
}

// An invitation is in no loan, card or event. So here Ann joins, and leaves her mark on each.
test "nothing that someone does gives their email address away" with scenarios {
  set_time_limit(5m)

  // The outsider tries Ann's own password, which has to work. The test above covers a wrong one.
  two_worlds.run(play, except: ["POST /_calls/account/sign_in"], worlds => {
    Plant { lead, bruno, .. } = sample_plant()
    _ = worlds.secretly_either(
      owner: lead,
      outsiders: [copy bruno],
      () => join_and_work(lead, "ann"),
      () => join_and_work(lead, "amy"),
    )
    expect bruno.send(Server.loans.borrow(1)) fails e and e.kind is :invalid
    expect bruno.send(return_call(bruno, 1)) fails e and e.kind is :forbidden
    ann_id = bruno.send(Server.offers.colleagues()).first_where(it => it.name == "Ann")?.id else ""
    try_passing_on(bruno, 3, borrow_and_offer(bruno, 3, ann_id), ann_id)
  })
}

// two_worlds can't make up these calls, but compares the replies to them.
fn try_passing_on(outsider: TestClient, number: Int, loan_id: Str, colleague_id: Str) {
  _ = outsider.post_call(Server.offers.make(number, loan_id, colleague_id))
  _ = outsider.post_call(Server.offers.withdraw(number, loan_id))
  _ = outsider.post_call(Server.offers.take_over(number, loan_id))
}

fn join_and_work(lead: TestClient, mailbox: Str) -> Reply {
  expect accepts(invite(lead, "Ann", :lead, mailbox: mailbox))
  ann = signed_in(mailbox)
  confirm(ann, 1)
  lead.send(Server.offers.take_over(2, borrow_and_offer(ann, 2, id_of(lead, "lead"))))
  _ = lead.send(return_call(lead, 2))
  ann.send(Server.loans.borrow(2))
  _ = lead.send(return_call(lead, 2))
  ann.post_call(Server.loans.borrow(1))
}

// Returns the loan's id.
fn borrow_and_offer(holder: TestClient, number: Int, colleague_id: Str) -> Text {
  holder.send(Server.loans.borrow(number))
  loan_id = tub(holder, number).loan?.id else ""
  holder.send(Server.offers.make(number, loan_id, colleague_id))
  loan_id
}

// This lists what a trainer may use after `except`, so that a new route is refused too.
const only_for_the_lead = """
  /_calls/materials/* /_calls/plans/* /_calls/tubs/*
  except /_calls/materials/list /_calls/tubs/list /_calls/tubs/one
  """

// This is called for each of two users, on one server.
fn set_up_users(name: Str) -> Customer {
  (user, signed_out, lead) = (invited(name), invited("old-{name}"), signed_in("lead"))
  expect signed_out.post("/_calls/sign_out", "").status() == 204
  leaver = invited("left-{name}", :lead)
  material = materials.Details { name: "Tray of {name}", tip: "" }
  contents: List<Text> = [lead.send(Server.materials.add(material, :plastics))]
  details = tubs.Details { name: "Tub of {name}", about: "", contents }
  _ = lead.send(Server.tubs.add(details))
  number = lead.send(Server.tubs.add(details))
  _ = lead.send(Server.tubs.confirm_cards(Map.of([number], it => (it, tub(lead, it).card))))
  user.send(Server.offers.withdraw(number, borrow_and_offer(user, number, id_of(lead, "lead"))))
  _ = user.send(return_call(user, number))
  user.send(Server.offers.take_over(number, borrow_and_offer(lead, number, id_of(lead, name))))
  user.send(Server.offers.make(number, tub(user, number).loan?.id else "", id_of(lead, "lead")))
  Customer {
    people: [user],
    staff: [copy lead],  // They may see every user's data.
    staff_only: ["/_calls/people/*", "/_calls/samples/*", only_for_the_lead],
    refused: [(signed_out, "/_calls/account/my_name")],
    leavers: [
      (leaver, lead.new_call(Server.people.set_disabled(id_of(lead, "left-{name}"), true))),
    ],
  }
}
