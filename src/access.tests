import server/access_test { Customer }
import server/scenarios { anonymous }
import server/two_worlds
import ./account { signed_in }
import ./main { play }
import ./people { id_of, invited }

// This fails if a trainer can see or change what's another's, or use what's only for the quality
// lead. It finds each export by itself. What's meant for everyone is listed as `:shared`.
test "each route keeps users apart" with scenarios {
  set_time_limit(5m)
  access_test.run(play, set_up_users, [
    :shared("/_calls/reset/*"),
    :shared("/_calls/materials/list"),
    :shared("/_calls/tubs/list"),
    :shared("/_calls/tubs/one"),
  ])
}

// The test above lets a `:shared` route send anything. This one plays a scene twice, changing only
// a secret, and fails if any route then sends an outsider something different.
test "only the lead can tell what someone's email address is" with scenarios {
  set_time_limit(5m)
  two_worlds.run(play, worlds => {
    (lead, bo) = (signed_in("lead"), invited("bo"))
    _ = worlds.secretly_either(
      owner: lead,
      outsiders: [bo, anonymous()],
      () => lead.post_call(Server.people.invite("Ann", "ann@example.com", :trainer)),
      () => lead.post_call(Server.people.invite("Ann", "amy@example.com", :trainer)),
    )
  })
}

// This is called for each of two users, on one server.
fn set_up_users(name: Str) -> Customer {
  (user, signed_out, lead) = (invited(name), invited("old-{name}"), signed_in("lead"))
  expect signed_out.post("/_calls/sign_out", "").status() == 204
  leaver = invited("left-{name}", :lead)
  Customer {
    people: [user],
    staff: [copy lead],  // They may see every user's data.
    staff_only: [
      "/_calls/people/*", "/_calls/materials/add", "/_calls/materials/update", "/_calls/tubs/add",
      "/_calls/tubs/update", "/_calls/tubs/retire", "/_calls/tubs/confirm_card",
    ],
    refused: [(signed_out, "/_calls/account/my_name")],
    leavers: [
      (leaver, lead.new_call(Server.people.set_disabled(id_of(lead, "left-{name}"), true))),
    ],
  }
}
