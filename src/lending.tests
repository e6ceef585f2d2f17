import tasks
import test_tabs { css }
import server/scenarios { TestClient, becomes_true, checkpoint, wait }
import ./helpers/accounts { invited, set_disabled_by_name, signed_in }
import ./helpers/calendar { january }
import ./helpers/customers { carrying, change_request, customer, offer_to }
import ./helpers/mails { is_held, news_since, not_ready }
import ./helpers/mechanics { add_loaner, book_in, mark_collected, mark_finished, repair, ticket }
import ./helpers/workshops { Monday, monday_morning }
import ./job { Request }
import ./main { play }
import ./repairs
import ./requests

fn loaner_with(mechanic: TestClient, job_id: Str) -> Text? {
  repair(mechanic, job_id).loan.on_loan()?.bike.name
}

test "two mechanics lend one bike at once, and the second is told who has it" with scenarios {
  play(() => {
    mechanics = [signed_in("admin"), invited("sofie", :mechanic).0]
    trike = add_loaner(mechanics[0], "Trike", seats: 2)
    jobs = ["Ann", "Bo"].map(name => book_in(mechanics[0], name, carrying(seats: 2)))
    replies = simulate(only: [], () => tasks.map_index(2, i => {
      mechanics[i].post_call(Server.lending.lend(trike, jobs[i], instead_of: jobs[0]))
    }))

    expect replies.count(reply => reply.status() == 200) == 1
    expect replies.count(reply => reply.contains("Trike has already been lent to")) == 1
    expect jobs.count(id => loaner_with(mechanics[0], id) == "Trike") == 1
  })
}

test "a loan is saved, even if the server crashes or its disk fails" with scenarios {
  play(() => {
    mads = signed_in("admin")
    (trike, id) = (add_loaner(mads, "Trike", seats: 2), book_in(mads, "Ann", carrying(seats: 2)))
    same_call = mads.with_header("idempotency-key", "k1")
    _ = simulate(() => same_call.post_call(Server.lending.lend(trike, id)))
    same_call.send(Server.lending.lend(trike, id))
    expect loaner_with(mads, id) == "Trike"
  })
}

test "a loaner is only lent to someone who wants one, fits it and has no other" with scenarios {
  play(() => {
    (mads, (ann, id)) = (signed_in("admin"), customer("ann", carrying(seats: 2)))
    (trike, bus) = (add_loaner(mads, "Trike", seats: 2), add_loaner(mads, "Bus", seats: 4))
    expect mads.send(Server.lending.lend(add_loaner(mads, "Mule", kilos: 200), id)) fails e
      and e.message == "Mule can't carry 2 child seats."
    expect ann.send(Server.lending.lend(trike, id)) fails e and e.kind is :forbidden

    ann.send(Server.requests.set_wants_loaner(id, false))
    expect mads.send(Server.lending.lend(trike, id)) fails e
      and e.message == "ann doesn't want a loaner."
    ann.send(Server.requests.set_wants_loaner(id, true))

    mads.send(Server.lending.lend(bus, id))
    expect mads.send(Server.lending.lend(trike, id)) fails e and e.message == "ann already has Bus."
    expect offer_to(customer("bo", carrying(seats: 1)).0) == "Trike"
  })
}

test "a held bike is only lent to someone else knowingly, and its holder stays first in line"
    with scenarios {
  play(() => {
    (mads, (ann, anns_job)) = (signed_in("admin"), customer("ann", carrying(seats: 2)))
    _ = book_in(mads, "Bo", carrying(seats: 2))
    (trike, cys_job) =
      (add_loaner(mads, "Trike", seats: 2), book_in(mads, "Cy", carrying(seats: 1)))
    expect mads.send(Server.lending.lend(trike, cys_job)) fails e
      and e.message == "Trike is now being held for ann."
    mads.send(Server.lending.lend(trike, cys_job, instead_of: anns_job))
    expect offer_to(ann) is none
    mads.send(Server.lending.take_back(trike, cys_job, :not_needed))
    expect offer_to(ann) == "Trike" and repair(mads, cys_job).loan is :not_needed

    mads.send(Server.lending.lend(trike, anns_job))
    expect mads.send(Server.lending.take_back(trike, cys_job, :not_needed)) fails e
      and e.message == "Cy no longer has Trike."
  })
}

test "someone whose loaner breaks is offered another" with scenarios {
  play(() => {
    (mads, (ann, id)) = (signed_in("admin"), customer("ann", carrying(seats: 2)))
    (trike, _) = (add_loaner(mads, "Trike", seats: 2), add_loaner(mads, "Bus", seats: 4))
    mads.send(Server.lending.lend(trike, id))
    mads.send(Server.lending.take_back(trike, id, :broken))
    expect offer_to(ann) == "Bus"
    expect mads.send(Server.lending.lend(trike, id)) fails e
      and e.message == "Trike is out of service."
  })
}

test "a loaner that's out can't be overloaded or forgotten" with scenarios {
  play(() => {
    (mads, (ann, id)) = (signed_in("admin"), customer("ann", carrying(seats: 2)))
    ((bo, _), before_the_loan) = (customer("bo", carrying(seats: 1)), ticket(mads, id))
    mads.send(Server.lending.lend(add_loaner(mads, "Trike", seats: 2), id))
    expect change_request(ann, carrying(seats: 3)) fails e
      and e.message.starts_with("Trike only carries 2 child seats")
    expect ann.send(Server.requests.cancel(id)) fails e
      and e.message == "Trike has to come back first."

    mark_finished(mads, id)
    expect offer_to(bo) is none
    expect mads.send(Server.repairs.hand_back(before_the_loan)) fails e
      and e.code == "changed_elsewhere"
    mark_collected(mads, id)
    expect offer_to(bo) == "Trike"
  })
}

// ## Through the page

test "a customer waits, is offered a loaner, turns it down, asks again and rides it"
    with scenarios, test_tabs {
  play(() => {
    (mads, (ann, id)) = (signed_in("admin"), customer("ann", carrying(seats: 2)))
    (phone, desk) = (ann.open_tab("/"), mads.open_tab("/repairs/{id}"))
    expect phone.has_text(css(".loan"), "We have none free that carries 2 child seats.")
    _ = add_loaner(mads, "Bus", seats: 4)
    expect becomes_true(15s, () => phone.is_visible("We're holding Bus for you"))
    expect phone.is_visible("It carries 4 child seats.")

    phone.click("I don't need a loaner")
    phone.click("Do without")
    expect becomes_true(15s, () => desk.is_visible("They don't need a loaner."))
    phone.click("I need a loaner")
    expect becomes_true(15s, () => desk.is_visible("Bus is held for them"))
    desk.click("Lend Bus to ann")
    expect becomes_true(15s, () => phone.is_visible("You're riding Bus"))
    expect not phone.is_visible("Cancel the repair")

    desk.click("Take it back")
    (reason, outcome) = each(
      ("It's broken", "They're waiting for a loaner"),
      ("It isn't needed", "They don't need a loaner."),
    )
    desk.click(reason)
    expect desk.is_visible(outcome)
  })
}

test "a broken loaner puts its rider back in line, and the dialog only promises it if so"
    with scenarios, test_tabs {
  play(() => {
    Monday { mads, ann, cy, .. } = monday_morning()
    change_request(ann.client, Request { ..carrying(seats: 2), wants_loaner: false })
    bar = each("none", "disabled", "finished", "carries nothing")
    match bar {
      "disabled" => set_disabled_by_name(mads, "ann", true)
      "finished" => mark_finished(mads, ann.id)
      "carries nothing" => change_request(ann.client, Request { ..carrying(), wants_loaner: false })
      else => {}
    }

    tab = mads.open_tab("/repairs/{ann.id}")
    tab.click("Take it back")
    promise = if bar == "none" { ", and ann can be offered another" } else { "" }
    expect tab.texts(css("dialog p")) == ["If it's broken, it goes out of service{promise}."]
    tab.click("It's broken")
    wait(1m)
    since = checkpoint()
    _ = add_loaner(mads, "Bus", seats: 2)
    wait(1m)
    (served, other) = if bar == "none" { (ann, cy) } else { (cy, ann) }
    expect offer_to(served.client) == "Bus"
    expect repair(mads, served.id).held_until == january("12T18:00")
    expect repair(mads, other.id).loan == if bar == "none" { :waiting } else { :not_needed }
    news = "{is_held("Bus", "Tuesday 12 January")} {not_ready}"
    expect news_since(since, "ann") == if bar == "none" { some(news) } else { none }
  })
}

test "a need that's still ticked outlasts a broken loaner, and applies once the repair is reopened"
    with scenarios, test_tabs {
  play(() => {
    Monday { mads, ann, cy, .. } = monday_morning()
    mark_finished(mads, ann.id)
    tab = mads.open_tab("/repairs/{ann.id}")
    tab.click("Take it back")
    expect tab.texts(css("dialog p")) == ["If it's broken, it goes out of service."]
    tab.click("It's broken")
    _ = add_loaner(mads, "Bus", seats: 2)
    expect offer_to(cy.client) == "Bus"
    mads.send(Server.repairs.reopen(ann.id))
    expect repair(mads, ann.id).loan is :waiting and offer_to(cy.client) == "Bus"
  })
}

test "an open dialog follows whether the rider would be in line" with scenarios, test_tabs {
  play(() => {
    Monday { mads, ann, .. } = monday_morning()
    (tab, promise) = (mads.open_tab("/repairs/{ann.id}"), "ann can be offered another")
    tab.click("Take it back")
    expect tab.has_text(css("dialog"), promise)
    set_disabled_by_name(mads, "ann", true)
    expect becomes_true(5s, () => not tab.has_text(css("dialog"), promise))

    // A mechanic may ask for someone who is disabled.
    mads.send(Server.requests.set_wants_loaner(ann.id, true))
    expect becomes_true(5s, () => tab.has_text(css("dialog"), promise))
    tab.click("It's broken")
    expect repair(mads, ann.id).loan is :waiting
  })
}

test "a mechanic can choose among the other loaners that are in and fit" with scenarios, test_tabs {
  play(() => {
    mads = signed_in("admin")
    out = add_loaner(mads, "Out", seats: 2)
    mads.send(Server.lending.lend(out, book_in(mads, "Cy", carrying(seats: 2))))
    _ = (add_loaner(mads, "Trike", seats: 2), add_loaner(mads, "Van", seats: 3))
    _ = (add_loaner(mads, "Bus", seats: 4), add_loaner(mads, "Mule", kilos: 200))
    (_, id) = (book_in(mads, "Ann", carrying(seats: 2)), book_in(mads, "Bo", carrying(seats: 2)))
    tab = mads.open_tab("/repairs/{id}")
    expect tab.is_visible("Van is held for them")
    expect tab.texts(css(".others button")) == ["Lend Trike", "Lend Bus"]
    tab.click("Lend Trike to Bo")
    expect tab.is_visible("Trike is being held for Ann")
    tab.click("Lend it anyway")
    expect tab.is_visible("They're riding Trike")
    tab.click("Loaners")
    expect tab.texts(css(".status"))
      == ["Out with Cy", "Out with Bo", "Held for Ann", "Free", "Free"]
  })
}

test "a mechanic whose click is overtaken is told who has the bike" with scenarios, test_tabs {
  play(() => {
    (mads, (sofie, _)) = (signed_in("admin"), invited("sofie", :mechanic))
    trike = add_loaner(mads, "Trike", seats: 2)
    (anns, bos) =
      (book_in(mads, "Ann", carrying(seats: 2)), book_in(mads, "Bo", carrying(seats: 2)))
    tab = sofie.open_tab("/repairs/{anns}")
    tab.set_network(:late_request(2s))
    tab.click("Lend Trike to Ann")
    mads.send(Server.lending.lend(trike, bos, instead_of: anns))
    expect becomes_true(10s, () => tab.is_visible("Trike has already been lent to Bo."))
    expect loaner_with(mads, anns) is none
  })
}
