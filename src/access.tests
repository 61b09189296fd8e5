import server/access_test { Customer }
import server/scenarios { anonymous }
import server/two_worlds
import ./account { signed_in }
import ./main { play }
import ./materials
import ./people { id_of, invited }
import ./tubs

// This fails if a trainer can see or change what's another's, or use what's only for the quality
// lead. It finds each export by itself. What's meant for everyone is listed as `:shared`.
test "each route keeps users apart" with scenarios {
  set_time_limit(5m)
  access_test.run(play, set_up_users, [
    :shared("/_calls/reset/*"),
    :shared("/_calls/materials/list"),
    :shared("/_calls/tubs/list"),
    :shared("/_calls/tubs/one"),
    :shared("/_calls/loans/borrow"),
    :shared("/_calls/history/recent"),
  ])
}

// The test above lets a `:shared` route send anything. This one plays a scene twice, changing only
// a secret, and fails if any route then sends an outsider something different.
test "only the lead can tell what someone's email address is" with scenarios {
  set_time_limit(5m)
  two_worlds.run(play, worlds => {
    (lead, bo) = (signed_in("lead"), invited("bo"))
    _ = worlds.secretly_either(
      owner: lead,
      outsiders: [bo, anonymous()],
      () => lead.post_call(Server.people.invite("Ann", "ann@example.com", :trainer)),
      () => lead.post_call(Server.people.invite("Ann", "amy@example.com", :trainer)),
    )
  })
}

// This lists what a trainer may use after `except`, so that a new route is refused too.
const only_for_the_lead = """
  /_calls/materials/* /_calls/tubs/*
  except /_calls/materials/list /_calls/tubs/list /_calls/tubs/one
  """

// This is called for each of two users, on one server.
fn set_up_users(name: Str) -> Customer {
  (user, signed_out, lead) = (invited(name), invited("old-{name}"), signed_in("lead"))
  expect signed_out.post("/_calls/sign_out", "").status() == 204
  leaver = invited("left-{name}", :lead)
  material = materials.Details { name: "Tray of {name}", tip: "" }
  contents: List<Text> = [lead.send(Server.materials.add(material, :plastics))]
  _ = lead.send(Server.tubs.add(tubs.Details { name: "Tub of {name}", about: "", contents }))
  Customer {
    people: [user],
    staff: [copy lead],  // They may see every user's data.
    staff_only: ["/_calls/people/*", "/_calls/samples/*", only_for_the_lead],
    refused: [(signed_out, "/_calls/account/my_name")],
    leavers: [
      (leaver, lead.new_call(Server.people.set_disabled(id_of(lead, "left-{name}"), true))),
    ],
  }
}
