import test_tabs { css }
import server/scenarios { becomes_true }
import ./helpers/accounts { signed_in }
import ./helpers/customers { carrying, change_request, customer, open_job }
import ./helpers/mechanics { book_in, mark_collected, mark_finished, repair, set_estimate, ticket }
import ./main { play }
import ./requests

test "a repair is estimated, finished and handed back, and then it's closed" with scenarios {
  play(() => {
    (mads, (ann, id)) = (signed_in("admin"), customer("ann", carrying(seats: 2)))
    expect open_job(ann).status is :requested
    set_estimate(mads, id, Estimate { minutes: 90, awaits_parts: true })
    expect open_job(ann).status is :awaiting_parts
    set_estimate(mads, id, Estimate { minutes: 90 })
    expect open_job(ann).status is :queued
    expect mark_collected(mads, id) fails e and e.message == "That repair isn't finished."

    mark_finished(mads, id)
    expect mark_finished(mads, id) fails e and e.message == "That repair has already been finished."
    expect change_request(ann, carrying(seats: 1)) fails e and e.message.contains("finished")
    mads.send(Server.repairs.reopen(id))
    expect open_job(ann).status is :queued

    mark_finished(mads, id)
    mark_collected(mads, id)
    expect ann.send(Server.requests.mine()).open is none
    expect mads.send(Server.repairs.reopen(id)) fails e
      and e.message == "That bike has already been collected."
  })
}

test "a canceled repair can't be reopened" with scenarios {
  play(() => {
    mads = signed_in("admin")
    id = book_in(mads, "Ann", carrying(seats: 2))
    mads.send(Server.requests.cancel(id))
    expect mads.send(Server.repairs.reopen(id)) fails e
      and e.message == "That repair has been canceled."
    expect repair(mads, id).status is :canceled
  })
}

test "once there's an estimate, only a mechanic can cancel" with scenarios {
  play(() => {
    (mads, (ann, id)) = (signed_in("admin"), customer("ann", carrying(seats: 2)))
    expect open_job(ann).may_cancel
    set_estimate(mads, id, Estimate { minutes: 30 })
    expect not open_job(ann).may_cancel
    expect ann.send(Server.requests.cancel(id)) fails e and e.kind is :forbidden
    mads.send(Server.requests.cancel(id))
    expect repair(mads, id).status is :canceled
  })
}

test "a repair isn't finished from a screen that doesn't show all that's wrong" with scenarios {
  play(() => {
    (mads, (ann, id)) = (signed_in("admin"), customer("ann", carrying(seats: 2)))
    seen = ticket(mads, id)
    change_request(ann, Request { ..carrying(seats: 2), problem: "The frame is cracked too." })
    expect mads.send(Server.repairs.finish(seen)) fails e and e.code == "changed_elsewhere"
  })
}

test "an estimate doesn't overwrite one that its mechanic hasn't seen" with scenarios {
  play(() => {
    mads = signed_in("admin")
    id = book_in(mads, "Ann", carrying(seats: 2), minutes: 30)
    late = Server.repairs.estimate(id, Edit.of(none, some(Estimate { minutes: 60 })))
    expect mads.send(late) fails e and e.code == "changed_elsewhere"
  })
}

test "a customer can't do a mechanic's part, even on their own repair" with scenarios {
  play(() => {
    (mads, (ann, id)) = (signed_in("admin"), customer("ann", carrying(seats: 2)))
    quick = Server.repairs.estimate(id, Edit.of(none, some(Estimate { minutes: 5 })))
    expect ann.send(quick) fails e and e.kind is :forbidden
    expect ann.send(Server.repairs.finish(ticket(mads, id))) fails e and e.kind is :forbidden
    expect book_in(ann, "Bo", carrying(seats: 1)) fails e and e.kind is :forbidden
  })
}

// ## Through the page

test "a customer's page follows what the mechanic does" with scenarios, test_tabs {
  play(() => {
    (ann, id) = customer("ann", carrying(seats: 2))
    (phone, desk) = (ann.open_tab("/"), signed_in("admin").open_tab("/repairs/{id}"))
    expect phone.texts(css(".reached")) == ["Asked for"]

    desk.click("Estimate: ann")
    desk.click("1 h 30 min")
    desk.type("Note to the customer", "It needs new pads.")
    desk.click("Save")
    expect desk.is_visible("1 h 30 min of work") and desk.is_visible("In the queue")
    expect becomes_true(15s, () => phone.is_visible("It needs about 1 h 30 min of work."))
    expect phone.is_visible("It needs new pads.") and not phone.is_visible("Cancel the repair")
    expect phone.texts(css(".reached")) == ["Asked for", "Estimated"]

    desk.click("Change estimate: ann")
    desk.click("It can't be finished until parts arrive")
    desk.click("Save")
    expect becomes_true(15s, () => phone.is_visible("We're waiting for parts"))

    desk.click("Mark finished: ann")
    desk.click("It's finished")
    desk.click("It isn't finished")
    desk.click("Mark finished: ann")
    desk.click("It's finished")
    expect becomes_true(15s, () => phone.is_visible("Your bike is ready"))
    expect phone.count(css(".reached")) == 3 and not phone.is_visible("Change")

    desk.click("Hand back: ann")
    desk.click("Hand it back")
    expect becomes_true(15s, () => phone.texts(css(".earlier .badge")) == ["Collected"])
  })
}

test "a mechanic books a repair for someone who walks in" with scenarios, test_tabs {
  play(() => {
    tab = signed_in("admin").open_tab("/book")
    tab.type("Customer's name", "Oskar")
    tab.type("Bike", "Omnium")
    tab.type("Phone (optional)", "20 12 34 56")
    tab.type("What's wrong?", "A spoke has snapped.")
    tab.type("Freight in kg", "60")
    tab.click("Book it")
    expect tab.texts(css("h1")) == ["Oskar"] and tab.is_visible("60 kg")
    expect tab.attribute("20 12 34 56", "href") == "tel:20123456"
  })
}

test "a phone number's link keeps its plus" with scenarios, test_tabs {
  play(() => {
    mads = signed_in("admin")
    id = book_in(mads, "Oskar", Request { ..carrying(seats: 2), phone: "+45 20 12 34 56" })
    expect mads.open_tab("/repairs/{id}").attribute("+45 20 12 34 56", "href") == "tel:+4520123456"
  })
}

test "a phone that isn't a number is shown without a link" with scenarios, test_tabs {
  play(() => {
    mads = signed_in("admin")
    id = book_in(mads, "Oskar", Request { ..carrying(seats: 2), phone: "ask for Eva" })
    tab = mads.open_tab("/repairs/{id}")
    expect tab.is_visible("ask for Eva") and tab.count(css(".facts a")) == 0
  })
}
