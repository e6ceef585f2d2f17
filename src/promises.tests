import tasks
import test_tabs { css }
import server/scenarios { TestClient, checkpoint, kill, start, wait }
import ./desk
import ./helpers/calendar { january, on, wait_until }
import ./helpers/customers { carrying, change_request, open_job }
import ./helpers/mails { news_since }
import ./helpers/mechanics {
  bad_day, book_in, mark_finished, promise, repair, set_down, set_estimate, shown_promise, start_on,
}
import ./helpers/workshops { Monday, monday_morning }
import ./job { Estimate, Request }
import ./main { play }
import ./repairs
import ./requests

test "a promise is for a weekday from today to 90 days on, in Copenhagen" with scenarios {
  play(() => {
    Monday { mads, cy, .. } = monday_morning()
    for day in ["01-08", "01-16", "01-17", "04-12"] {
      expect promise(mads, cy.id, on(day)) fails e and e.message == bad_day
    }

    for day in ["01-11", "04-09"] {
      promise(mads, cy.id, on(day))
      expect open_job(cy.client).promised == on(day)
    }

    // It's still Monday in UTC.
    wait_until(january("12T00:30"))
    promise(mads, cy.id, on("04-12"))
    for day in ["01-11", "04-13"] {
      expect promise(mads, cy.id, on(day)) fails e and e.message == bad_day
    }

    expect open_job(cy.client).promised == on("04-12")
  })
}

test "only a mechanic promises a day, and only for an unfinished repair that has an estimate"
    with scenarios {
  play(() => {
    Monday { mads, cy, .. } = monday_morning()
    expect promise(mads, book_in(mads, "Ed", carrying(seats: 1)), on("01-12")) fails e
      and e.message == "That repair needs an estimate first."
    promise(mads, cy.id, on("01-12"))
    day = each(some(on("01-13")), none)
    expect cy.client.send(Server.promises.set(shown_promise(mads, cy.id), day)) fails e
      and e.kind is :forbidden
    mark_finished(mads, cy.id)
    expect promise(mads, cy.id, day) fails e
      and e.message == "That repair has already been finished."
  })
}

test "a promise isn't changed from a screen that doesn't show it" with scenarios {
  play(() => {
    Monday { mads, nina, cy, .. } = monday_morning()
    (was, is_now) = each<(Date?, Date?)>(
      (none, some(on("01-11"))),
      (some(on("01-11")), none),
      (some(on("01-11")), some(on("01-12"))),
    )
    promise(mads, cy.id, was)
    seen = shown_promise(mads, cy.id)
    promise(nina, cy.id, is_now)
    for day in [some(on("01-14")), none] {
      expect mads.send(Server.promises.set(seen, day)) fails e and e.code == "changed_elsewhere"
    }

    expect open_job(cy.client).promised == is_now
  })
}

test "of two mechanics who promise a day at once, the second is refused" with scenarios {
  play(() => {
    Monday { mads, nina, cy, .. } = monday_morning()
    (mechanics, days) = ([copy mads, copy nina], [on("01-12"), on("01-13")])
    seen = shown_promise(mads, cy.id)
    replies = simulate(only: [], () => tasks.map_index(2, i => {
      mechanics[i].post_call(Server.promises.set(seen, days[i]))
    }))

    expect replies.count(it => it.contains("changed_elsewhere")) == 1
    expect days.map(day => open_job(cy.client).promised == day)
      == replies.map(it => it.status() == 200)
  })
}

test "a promise outlasts whatever else happens to the repair" with scenarios {
  play(() => {
    Monday { mads, cy, .. } = monday_morning()
    promise(mads, cy.id, on("01-12"))
    start_on(mads, cy.id)
    set_down(mads, cy.id, 600)
    set_estimate(mads, cy.id, Estimate { minutes: 30, awaits_parts: true })
    change_request(cy.client, carrying(seats: 1))
    mark_finished(mads, cy.id)
    mads.send(Server.repairs.reopen(cy.id))
    kill()
    start([])
    expect open_job(cy.client).promised == on("01-12")
  })
}

test "the work that's promised by a day is that of the other unfinished repairs" with scenarios {
  play(() => {
    Monday { mads, ann, bo, cy, di, .. } = monday_morning()
    promise(mads, cy.id, on("01-11"))
    for id in [ann.id, bo.id] { promise(mads, id, on("01-12")) }
    days = ["01-08", "01-11", "01-12", "02-01"].map(on)
    expect days.map(day => mads.send(Server.promises.work_by(di.id, day))) == [0, 240, 450, 450]
    expect days.map(day => mads.send(Server.promises.work_by(cy.id, day))) == [0, 0, 210, 210]

    // It still counts if it's started, waits for parts or is late.
    start_on(mads, ann.id)
    set_estimate(mads, cy.id, Estimate { minutes: 240, awaits_parts: true })
    wait_until(january("13T10:00"))
    mark_finished(mads, bo.id)
    expect mads.send(Server.promises.work_by(di.id, on("01-13"))) == 360
    mads.send(Server.requests.cancel(cy.id))
    expect mads.send(Server.promises.work_by(di.id, on("01-13"))) == 120
  })
}

fn late_count(mechanic: TestClient) -> Int { mechanic.send(Server.desk.overview()).late }

test "a repair is late while it's unfinished after its day, even if it waits for parts"
    with scenarios {
  play(() => {
    Monday { mads, cy, .. } = monday_morning()
    promise(mads, cy.id, on("01-12"))
    set_estimate(mads, cy.id, Estimate { minutes: 240, awaits_parts: true })
    wait_until(january("12T23:59"))
    since = checkpoint()
    expect mads.send(Server.desk.overview()).unranked.map(it => it.timing) == [:due]
    expect late_count(mads) == 0 and not open_job(cy.client).is_late

    wait_until(january("13T00:01"))
    expect mads.send(Server.desk.overview()).unranked.map(it => it.timing) == [:late]
    expect late_count(mads) == 1 and open_job(cy.client).is_late
    expect news_since(since, "cy") is none

    mark_finished(mads, cy.id)
    expect late_count(mads) == 0 and repair(mads, cy.id).timing is :on_time
    expect not open_job(cy.client).is_late
    mads.send(Server.repairs.reopen(cy.id))
    expect late_count(mads) == 1 and repair(mads, cy.id).promised == on("01-12")
  })
}

// ## Through the page

test "a mechanic chooses a day, seeing what's promised by then, and withdraws it"
    with scenarios, test_tabs {
  play(() => {
    Monday { mads, ann, bo, cy, di, .. } = monday_morning()
    promise(mads, cy.id, on("01-11"))
    for id in [ann.id, bo.id] { promise(mads, id, on("01-12")) }
    (tab, phone) = (mads.open_tab("/repairs/{di.id}"), di.client.open_tab("/"))
    tab.click("Promise a day")
    tab.type("Ready on", "2027-01-11")
    expect tab.texts(css(".work-by"))
      == ["4 h of other work is already promised by Monday 11 January."]
    tab.type("Ready on", "2027-01-16")
    tab.click("Promise it")
    expect tab.is_visible(bad_day)
    tab.type("Ready on", "2027-01-12")
    expect tab.texts(css(".work-by"))
      == ["7 h 30 min of other work is already promised by Tuesday 12 January."]
    tab.click("Promise it")
    wait(5s)
    expect tab.texts(css(".promise-card :is(h2, .timing)"))
      == ["Promised for Tuesday 12 January", "Due"]
    expect phone.texts(css(".promise")) == ["We've promised your bike for Tuesday 12 January."]
    expect tab.count(css(".phone, dialog")) == 0

    tab.click("Change or withdraw")
    tab.type("Ready on", "")
    tab.click("Promise it")
    expect repair(mads, di.id).promised == on("01-12")
    tab.click("Withdraw")
    wait(5s)
    expect tab.is_visible("No day is promised") and phone.count(css(".promise")) == 0
  })
}

test "a day isn't changed from a dialog that was opened before it was withdrawn"
    with scenarios, test_tabs {
  play(() => {
    Monday { mads, nina, cy, .. } = monday_morning()
    promise(mads, cy.id, on("01-11"))
    tab = mads.open_tab("/repairs/{cy.id}")
    tab.click("Change or withdraw")
    tab.type("Ready on", "2027-01-14")
    promise(nina, cy.id, none)
    wait(each(0s, 5s))
    tab.click("Promise it")
    expect repair(mads, cy.id).promised is none
      and tab.has_text(css("dialog"), "No day is promised")

    // Now he has seen it.
    wait(1s)
    tab.click("Promise it")
    expect repair(mads, cy.id).promised == on("01-14")
  })
}

test "a walk-in's number is shown when their day is given or withdrawn" with scenarios, test_tabs {
  play(() => {
    mads = monday_morning().mads
    id = book_in(mads, "Oskar", Request { ..carrying(seats: 8), phone: "20 12 34 56" }, minutes: 30)
    tab = mads.open_tab("/repairs/{id}")
    call = "They get no mail, so call 20 12 34 56"
    tab.click("Promise a day")
    tab.type("Ready on", "2027-01-14")
    expect tab.texts(css("dialog .phone")) == [call]
    tab.click("Promise it")
    expect tab.texts(css(".phone")) == [call]
    tab.click("Change or withdraw")
    tab.click("Withdraw")
    expect tab.is_visible("No day is promised") and tab.texts(css(".phone")) == [call]
  })
}

// Nothing is saved at midnight, so these also show that the pages don't wait for a change.
test "a desk that's left open moves a repair up when it falls due" with scenarios, test_tabs {
  play(() => {
    Monday { mads, cy, .. } = monday_morning()
    promise(mads, cy.id, on("01-18"))
    wait_until(january("14T23:58"))
    tab = mads.open_tab("/")
    wait(1m)
    ranking = css(".first a, .later a")
    expect tab.texts(ranking) == ["bo", "di", "ann", "cy"].map(it => "{it}'s Bullitt")
    expect tab.texts(css(".later .promise")) == ["Promised for Monday 18 January"]

    wait_until(january("15T00:01"))
    expect tab.texts(ranking) == ["cy", "di", "bo", "ann"].map(it => "{it}'s Bullitt")
    expect tab.texts(css(".first .promise")) == ["Promised for Monday 18 January Due"]
    expect tab.texts(css(".stranded .outlook")) == ["Waits for their own bike, which is repair 1"]
    expect tab.attribute(css(".later li:first-child .bar"), "style")?.contains(" 100%") == true
  })
}

test "pages that are left open show that a repair is late" with scenarios, test_tabs {
  play(() => {
    Monday { mads, ann, cy, .. } = monday_morning()
    promise(mads, cy.id, on("01-12"))
    set_estimate(mads, cy.id, Estimate { minutes: 240, awaits_parts: true })
    promise(mads, ann.id, on("01-14"))
    start_on(mads, ann.id)
    wait_until(january("12T23:58"))
    (desk, page) = (mads.open_tab("/"), mads.open_tab("/repairs/{cy.id}"))
    phone = cy.client.open_tab("/")
    wait(1m)
    expect desk.texts(css("#unranked .timing")) == ["Due"] and desk.count(css(".timing")) == 1
    expect desk.texts(css(".stats dd"))[4] == "0 repairs"
    expect phone.texts(css(".promise")) == ["We've promised your bike for Tuesday 12 January."]

    wait_until(january("13T00:01"))
    expect desk.texts(css("#unranked .promise")) == ["Promised for Tuesday 12 January Late"]
    expect desk.texts(css(".started .promise")) == ["Promised for Thursday 14 January Due"]
    expect desk.texts(css(".stats dd"))[4] == "1 repair" and page.texts(css(".timing")) == ["Late"]
    expect phone.texts(css(".promise"))
      == ["We're sorry. We promised your bike for Tuesday 12 January, and it isn't ready yet."]

    mark_finished(mads, cy.id)
    wait(5s)
    expect desk.texts(css(".ready .promise")) == ["Promised for Tuesday 12 January"]
    expect desk.texts(css(".stats dd"))[4] == "0 repairs" and page.count(css(".timing")) == 0
    expect phone.texts(css(".promise")) == ["We promised your bike for Tuesday 12 January."]
  })
}
