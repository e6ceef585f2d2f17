import calls { Edit, Seen }
import json
import server/access_test { Customer }
import server/request_search
import server/scenarios { TestClient, anonymous }
import server/two_worlds
import ../share/load { Load }
import ./call_list { ShownCall }
import ./helpers/accounts { accept_invitation, id_of, invited, joined, send_invitation, signed_in }
import ./helpers/calendar { on }
import ./helpers/customers { carrying, change_request, customer, open_job }
import ./helpers/mechanics {
  add_loaner, book_in, mark_collected, mark_finished, promise, reschedule, set_down, set_estimate,
  start_on,
}
import ./job { Estimate, Request }
import ./lending
import ./loaner { Bike }
import ./loaners
import ./main { play }
import ./people
import ./promises { Promise }
import ./repairs { Ticket }
import ./requests
import ./rescheduling { Batch }
import ./stands { Placement }

// This fails if a customer can see or change what's another's, or use what's only for mechanics. It
// finds each export by itself.
test "each route keeps users apart" with scenarios {
  set_time_limit(5m)
  access_test.run(play, set_up_users, [
    :shared("/_calls/account/join"),
    :shared("/_calls/reset/*"),
  ])
}

test "no run of requests breaks a rule or crashes" (seed: request_search.Seed) with scenarios {
  set_time_limit(10m)
  request_search.run(play, seed, set_up_users)
}

// These play a scene twice, changing only a secret, and fail if any route then sends an outsider
// something different.
test "a customer can't tell what's in someone else's request" with scenarios {
  set_time_limit(5m)
  two_worlds.run(play, worlds => {
    (ann, bo) = (joined("ann"), joined("bo"))
    trike = lend_trike(book_in(signed_in("admin"), "Cy", carrying(seats: 2)))
    _ = worlds.secretly_either(
      owner: ann,
      outsiders: [bo, anonymous()],
      () => ann.post_call(Server.requests.add(carrying(seats: 2))),
      () => ann.post_call(Server.requests.add(Request { ..carrying(kilos: 80), phone: "2012" })),
    )
    _ = bo.send(Server.requests.add(carrying(seats: 1)))
    change_request(bo, carrying(seats: 2))
    pry(bo, open_job(ann).id, trike)
  })
}

test "a customer can't tell that someone is waiting ahead of them" with scenarios {
  set_time_limit(5m)
  two_worlds.run(play, worlds => {
    (ann, bo) = (joined("ann"), joined("bo"))
    trike = lend_trike(book_in(signed_in("admin"), "Cy", carrying(seats: 2)))
    asked = worlds.secretly(
      owner: ann,
      outsiders: [bo, anonymous()],
      () => ann.post_call(Server.requests.add(carrying(seats: 2))),
    )
    _ = bo.send(Server.requests.add(carrying(seats: 2)))
    expect open_job(bo).loan is :waiting
    pry(bo, json.decode<Text>(asked.body), trike)
  })
}

test "a customer can't tell that someone is waiting for their loaner" with scenarios {
  set_time_limit(5m)
  is_riding = each(false, true)
  two_worlds.run(play, worlds => {
    (mads, ann) = (signed_in("admin"), joined("ann"))
    ((bo, bos_job), trike) =
      (customer("bo", carrying(seats: 2)), add_loaner(mads, "Trike", seats: 2))
    if is_riding { mads.send(Server.lending.lend(trike, bos_job)) }
    asked = worlds.secretly(
      owner: ann,
      outsiders: [bo, anonymous()],
      () => ann.post_call(Server.requests.add(carrying(seats: 2))),
    )
    expect open_job(bo).loan.bike()?.name == "Trike"
    pry(bo, json.decode<Text>(asked.body), trike)
  })
}

test "a customer can't tell who has the loaner that they're waiting for" with scenarios {
  set_time_limit(5m)
  two_worlds.run(play, worlds => {
    (mads, (ann, anns_job)) = (signed_in("admin"), customer("ann", carrying(seats: 2)))
    cys_job = book_in(mads, "Cy", carrying(seats: 1), minutes: 30)
    ((bo, _), trike) = (customer("bo", carrying(seats: 2)), add_loaner(mads, "Trike", seats: 2))
    _ = worlds.secretly_either(
      owner: ann,
      outsiders: [bo, anonymous()],
      () => mads.post_call(Server.lending.lend(trike, anns_job)),
      () => mads.post_call(Server.lending.lend(trike, cys_job, instead_of: anns_job)),
    )
    expect open_job(bo).loan is :waiting
    pry(bo, anns_job, trike)
  })
}

test "a customer whose hold moves can't tell anything of whoever it moved for" with scenarios {
  set_time_limit(5m)
  two_worlds.run(play, worlds => {
    (mads, ann) = (signed_in("admin"), joined("ann"))
    (trike, _) = (add_loaner(mads, "Trike", seats: 3), add_loaner(mads, "Van", seats: 1, kilos: 60))
    (bo, _) = customer("bo", carrying(seats: 1))
    _ = worlds.secretly_either(
      owner: ann,
      outsiders: [bo, anonymous()],
      () => ann.post_call(Server.requests.add(carrying(seats: 2))),
      () => ann.post_call(Server.requests.add(Request { ..carrying(seats: 3), phone: "2012" })),
    )
    expect open_job(bo).loan.bike()?.name == "Van"
    pry(bo, open_job(ann).id, trike)
  })
}

// Bo is waiting for Ann's loaner, and her estimate decides which of them is ranked first.
test "a customer can't tell someone else's estimate, or the mechanic's note" with scenarios {
  set_time_limit(5m)
  quick = Estimate { minutes: 10, note: "A loose cable" }
  slow = Estimate { minutes: 600, note: "A cracked frame", awaits_parts: each(false, true) }
  two_worlds.run(play, worlds => {
    (mads, (ann, anns_job)) = (signed_in("admin"), customer("ann", carrying(seats: 2)))
    trike = lend_trike(anns_job)
    (bo, bos_job) = customer("bo", carrying(seats: 2))
    set_estimate(mads, bos_job, Estimate { minutes: 60, note: "New pads" })
    _ = worlds.secretly_either(
      owner: ann,
      outsiders: [bo, anonymous()],
      () => mads.post_call(Server.repairs.estimate(anns_job, Edit.of(none, some(quick)))),
      () => mads.post_call(Server.repairs.estimate(anns_job, Edit.of(none, some(slow)))),
    )
    pry(bo, anns_job, trike)
  })
}

test "a customer can't tell which mechanic has their bike, or that anyone has another's"
    with scenarios {
  set_time_limit(5m)
  is_his_own = each(false, true)
  two_worlds.run(play, worlds => {
    (mads, (nina, _)) = (signed_in("admin"), invited("nina", :mechanic))
    ((_, anns_job), (bo, bos_job)) =
      (customer("ann", carrying(seats: 2)), customer("bo", carrying(seats: 2)))
    (trike, cys_job) = (lend_trike(anns_job), book_in(mads, "Cy", carrying(seats: 2), minutes: 30))
    for id in [anns_job, bos_job] { set_estimate(mads, id, Estimate { minutes: 60 }) }
    _ = worlds.secretly_either(
      owner: mads,
      outsiders: [bo, anonymous()],
      () => mads.post_call(Server.stands.start(if is_his_own { bos_job } else { anns_job })),
      () => nina.post_call(Server.stands.start(if is_his_own { bos_job } else { cys_job })),
    )
    expect open_job(bo).is_started == is_his_own
    pry(bo, anns_job, trike)
  })
}

test "a customer can't tell what someone else was promised" with scenarios {
  set_time_limit(5m)
  two_worlds.run(play, worlds => {
    (mads, (ann, anns_job)) = (signed_in("admin"), customer("ann", carrying(seats: 2)))
    (trike, (bo, bos_job)) = (lend_trike(anns_job), customer("bo", carrying(seats: 2)))
    for id in [anns_job, bos_job] { set_estimate(mads, id, Estimate { minutes: 60 }) }
    promise(mads, bos_job, on("03-02"))
    seen = Seen.of(Promise { id: anns_job, day: none })
    _ = worlds.secretly_either(
      owner: ann,
      outsiders: [bo, anonymous()],
      () => mads.post_call(Server.promises.set(seen, on("03-01"))),
      () => mads.post_call(Server.promises.set(seen, on("04-01"))),
    )
    pry(bo, anns_job, trike)
  })
}

test "only staff can tell what a member's email address is" with scenarios {
  set_time_limit(5m)
  two_worlds.run(play, worlds => {
    (admin, (bo, _)) = (signed_in("admin"), invited("bo"))
    _ = worlds.secretly_either(
      owner: admin,
      outsiders: [bo, anonymous()],
      () => admin.post_call(Server.people.invite("Ann", "ann@example.com", :customer)),
      () => admin.post_call(Server.people.invite("Ann", "amy@example.com", :customer)),
    )
    bos_job = bo.send(Server.requests.add(carrying(seats: 2)))
    pry(bo, bos_job, lend_trike(bos_job))
  })
}

// Adds a loaner with two seats, lends it, and returns its id.
fn lend_trike(job_id: Str) -> Text {
  mads = signed_in("admin")
  trike = add_loaner(mads, "Trike", seats: 2)
  mads.send(Server.lending.lend(trike, job_id))
  trike
}

// Bo and a visitor send the writes whose arguments have to agree, which two_worlds can't make up.
// Each Edit starts from a good guess at the saved value, since a refusal could confirm one.
fn pry(bo: TestClient, job_id: Str, loaner_id: Str) {
  trike = Bike { name: "Trike", model: "", capacity: Load { seats: 2 } }
  guess = some(Estimate { minutes: 10, note: "A loose cable" })
  ticket = Ticket { id: job_id, problem: carrying().problem, loaner_id }
  for (outsider, friend) in [(bo, "dee"), (anonymous(), "eva")] {
    _ = outsider.post_call(
      Server.requests.change(job_id, Edit.of(carrying(seats: 2), carrying(seats: 3)))
    )
    _ = outsider.post_call(Server.repairs.estimate(job_id, Edit.of(guess, none)))
    _ = outsider.post_call(Server.loaners.change(loaner_id, Edit.of(trike, Bike {
      ..trike,
      capacity: Load { kilos: 1 },
    })))

    _ = outsider.post_call(Server.repairs.reopen(job_id))
    _ = outsider.post_call(Server.repairs.hand_back(Seen.of(ticket)))
    _ = outsider.post_call(Server.stands.start(job_id))
    _ = outsider.post_call(
      Server.stands.put_down(Seen.of(Placement { id: job_id, mechanic_id: "" }), 5)
    )
    _ = outsider.post_call(
      Server.promises.set(Seen.of(Promise { id: job_id, day: on("03-01") }), none)
    )
    batch = Batch { day: on("03-01"), ids: [copy job_id] }
    _ = outsider.post_call(Server.rescheduling.move_day(Seen.of(batch), on("03-03")))
    _ = outsider.post_call(Server.lending.lend(loaner_id, job_id))
    _ = outsider.post_call(Server.lending.take_back(loaner_id, job_id, :broken))

    // They use a friend's link, since Bo's own would sign him out.
    accept_invitation(send_invitation(signed_in("admin"), friend, :customer), client: outsider)
  }
}

// List what a lower role may use after `except`, so that a route that's added later is refused too.
const only_for_admins = """
  /_calls/people/* except /_calls/people/list /_calls/people/invite /_calls/people/withdraw
  /_calls/people/set_disabled
  """

// This is called for each of two users, on one server. If the test can't make an export work, it
// prints a line to add here, and a release waits for that.
fn set_up_users(name: Str) -> Customer {
  (user, signed_out, admin) = (joined(name), joined("old-{name}"), signed_in("admin"))
  expect signed_out.post("/_calls/sign_out", "").status() == 204
  ((clerk, _), (leaver, leaver_id)) =
    (invited("clerk-{name}", :mechanic), invited("left-{name}", :mechanic))
  hire_and_withdraw("temp-{name}", admin)
  visit_twice(name, user, admin)
  Customer {
    people: [user],
    staff: [copy admin, copy clerk],  // They may see every user's data.
    staff_only: [
      "/_calls/people/*", "/_calls/desk/*", "/_calls/history/*", "/_calls/lending/*",
      "/_calls/loaners/*", "/_calls/promises/*", "/_calls/repairs/*", "/_calls/rescheduling/*",
      "/_calls/stands/*", "/_calls/call_list/*",
    ],
    refused: [(signed_out, "/_calls/account/me"), (clerk, only_for_admins)],
    leavers: [(leaver, admin.new_call(Server.people.set_disabled(leaver_id, true)))],
  }
}

// Takes a repair through every stage, and leaves a second one open with an offer.
// The tests above copy these requests, and vary them.
fn visit_twice(name: Str, user: TestClient, mechanic: TestClient) {
  request = Request { ..carrying(seats: 2), bike: "{name} trike", phone: "{name} phone" }
  loaner = add_loaner(mechanic, "Spare {name.size}", seats: 2)
  first = user.send(Server.requests.add(request))
  set_estimate(mechanic, first, Estimate { minutes: 30, note: "For {name}" })
  _ = mechanic.send(Server.promises.work_by(first, on("03-05")))
  promise(mechanic, first, on("03-05"))
  reschedule(mechanic, on("03-05"), on("03-08"))
  start_on(mechanic, first)
  set_down(mechanic, first, 20)
  mechanic.send(Server.lending.lend(loaner, first))
  _ = mechanic.send(Server.lending.would_be_in_line(first))
  mechanic.send(Server.lending.take_back(loaner, first, :not_needed))
  mark_finished(mechanic, first)
  mechanic.send(Server.repairs.reopen(first))
  mark_finished(mechanic, first)
  mark_collected(mechanic, first)

  _ = user.send(Server.requests.add(request))
  change_request(user, Request { ..request, problem: "{name} has a puncture." })
  oskar = book_in(mechanic, "Oskar", carrying(seats: 3), minutes: 60)
  mechanic.send(Server.call_list.take_over([oskar]))
  to_call = mechanic.send(Server.call_list.mine())
  mechanic.send(Server.call_list.close(to_call.map(it => ShownCall {
    id: it.repair.id,
    last_move: it.last_move,
  })))

  worn_out = add_loaner(mechanic, "Wreck", kilos: 50)
  mechanic.send(Server.loaners.take_out_of_service(worn_out))
  mechanic.send(Server.loaners.remove(worn_out))
}

fn hire_and_withdraw(name: Str, admin: TestClient) {
  admin.send(Server.people.invite(name, "{name}@example.com", :customer))
  id = id_of(admin, name)
  admin.send(Server.people.set_role(id, :mechanic))
  admin.send(Server.people.withdraw(id))
}
