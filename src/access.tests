import server/access_test { Customer }
import server/request_search
import server/scenarios { TestClient, anonymous }
import server/two_worlds
import ./account { joined, signed_in }
import ./job { Estimate, Request }
import ./lending
import ./loaners { add_loaner }
import ./main { play }
import ./people { invited }
import ./repairs { book_in, mark_collected, mark_finished, set_estimate }
import ./requests { carrying, change_request }

// This fails if a customer can see or change what's another's, or use what's only for mechanics. It
// finds each export by itself.
test "each route keeps users apart" with scenarios {
  set_time_limit(5m)
  access_test.run(play, set_up_users, [
    :shared("/_calls/account/join"),
    :shared("/_calls/reset/*"),
  ])
}

test "no run of requests breaks a rule or crashes" (seed: request_search.Seed) with scenarios {
  set_time_limit(10m)
  request_search.run(play, seed, set_up_users)
}

// These play a scene twice, changing only a secret, and fail if any route then sends an outsider
// something different.
test "a customer can't tell what's in someone else's request" with scenarios {
  set_time_limit(5m)
  two_worlds.run(play, worlds => {
    (ann, bo) = (joined("ann"), joined("bo"))
    _ = worlds.secretly_either(
      owner: ann,
      outsiders: [bo, anonymous()],
      () => ann.post_call(Server.requests.add(carrying(seats: 2))),
      () => ann.post_call(Server.requests.add(Request { ..carrying(kilos: 80), phone: "2012" })),
    )
    _ = bo.send(Server.requests.add(carrying(seats: 1)))
    change_request(bo, carrying(seats: 2))
  })
}

test "only staff can tell what a member's email address is" with scenarios {
  set_time_limit(5m)
  two_worlds.run(play, worlds => {
    (admin, (bo, _)) = (signed_in("admin"), invited("bo"))
    _ = worlds.secretly_either(
      owner: admin,
      outsiders: [bo, anonymous()],
      () => admin.post_call(Server.people.invite("Ann", "ann@example.com", :customer)),
      () => admin.post_call(Server.people.invite("Ann", "amy@example.com", :customer)),
    )
  })
}

// List what a lower role may use after `except`, so that a route that's added later is refused too.
const only_for_admins = """
  /_calls/people/* except /_calls/people/list /_calls/people/invite /_calls/people/withdraw
  /_calls/people/set_disabled
  """

// This is called for each of two users, on one server. If the test can't make an export work, it
// prints a line to add here, and a release waits for that.
fn set_up_users(name: Str) -> Customer {
  (user, signed_out, admin) = (joined(name), joined("old-{name}"), signed_in("admin"))
  expect signed_out.post("/_calls/sign_out", "").status() == 204
  ((clerk, _), (leaver, leaver_id)) =
    (invited("clerk-{name}", :mechanic), invited("left-{name}", :mechanic))
  visit_twice(name, user, admin)
  Customer {
    people: [user],
    staff: [copy admin, copy clerk],  // They may see every user's data.
    staff_only: [
      "/_calls/people/*", "/_calls/desk/*", "/_calls/history/*", "/_calls/lending/*",
      "/_calls/loaners/*", "/_calls/repairs/*",
    ],
    refused: [(signed_out, "/_calls/account/me"), (clerk, only_for_admins)],
    leavers: [(leaver, admin.new_call(Server.people.set_disabled(leaver_id, true)))],
  }
}

// Takes a repair through every stage, and leaves a second one open with an offer.
// The tests above copy these requests, and vary them.
fn visit_twice(name: Str, user: TestClient, mechanic: TestClient) {
  request = Request { ..carrying(seats: 2), bike: "{name} trike", phone: "{name} phone" }
  loaner = add_loaner(mechanic, "Spare {name.size}", seats: 2)
  first = user.send(Server.requests.add(request))
  set_estimate(mechanic, first, Estimate { minutes: 30, note: "For {name}" })
  mechanic.send(Server.lending.lend(loaner, first))
  mechanic.send(Server.lending.take_back(loaner, first, :not_needed))
  mark_finished(mechanic, first)
  mechanic.send(Server.repairs.reopen(first))
  mark_finished(mechanic, first)
  mark_collected(mechanic, first)

  _ = user.send(Server.requests.add(request))
  change_request(user, Request { ..request, problem: "{name} has a puncture." })
  _ = book_in(mechanic, "Oskar", carrying(seats: 3), minutes: 60)

  worn_out = add_loaner(mechanic, "Wreck", kilos: 50)
  mechanic.send(Server.loaners.take_out_of_service(worn_out))
  mechanic.send(Server.loaners.remove(worn_out))
}
