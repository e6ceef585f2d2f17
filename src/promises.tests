import tasks
import server/scenarios { TestClient, checkpoint, kill, start }
import ./desk
import ./holds { january, wait_until }
import ./job { Estimate }
import ./main { play }
import ./news { news_since }
import ./repairs { book_in, mark_finished, repair, set_estimate }
import ./requests { carrying, change_request, open_job }
import ./stands { Monday, monday_morning, set_down, start_on }

// Reads a day in 2027, such as "01-11".
pub fn on(month_and_day: Str) -> Date {
  Date.parse("2027-{month_and_day}") else panic("no such day")
}

pub fn shown_promise(mechanic: TestClient, id: Str) -> Seen<Promise> {
  Seen.of(Promise { id, day: repair(mechanic, id).promised })
}

pub fn promise(mechanic: TestClient, id: Str, day: Date?) {
  mechanic.send(Server.promises.set(shown_promise(mechanic, id), day))
}

const bad_day = "Choose a weekday, from today to 90 days on."

test "a promise is for a weekday from today to 90 days on, in Copenhagen" with scenarios {
  play(() => {
    Monday { mads, cy, .. } = monday_morning()
    for day in ["01-08", "01-16", "01-17", "04-12"] {
      expect promise(mads, cy.id, on(day)) fails e and e.message == bad_day
    }

    for day in ["01-11", "04-09"] {
      promise(mads, cy.id, on(day))
      expect open_job(cy.client).promised == on(day)
    }

    // It's still Monday in UTC.
    wait_until(january("12T00:30"))
    promise(mads, cy.id, on("04-12"))
    for day in ["01-11", "04-13"] {
      expect promise(mads, cy.id, on(day)) fails e and e.message == bad_day
    }

    expect open_job(cy.client).promised == on("04-12")
  })
}

test "only a mechanic promises a day, and only for an unfinished repair that has an estimate"
    with scenarios {
  play(() => {
    Monday { mads, cy, .. } = monday_morning()
    expect promise(mads, book_in(mads, "Ed", carrying(seats: 1)), on("01-12")) fails e
      and e.message == "That repair needs an estimate first."
    promise(mads, cy.id, on("01-12"))
    day = each(some(on("01-13")), none)
    expect cy.client.send(Server.promises.set(shown_promise(mads, cy.id), day)) fails e
      and e.kind is :forbidden
    mark_finished(mads, cy.id)
    expect promise(mads, cy.id, day) fails e
      and e.message == "That repair has already been finished."
  })
}

test "a promise isn't changed from a screen that doesn't show it" with scenarios {
  play(() => {
    Monday { mads, nina, cy, .. } = monday_morning()
    (was, is_now) = each<(Date?, Date?)>(
      (none, some(on("01-11"))),
      (some(on("01-11")), none),
      (some(on("01-11")), some(on("01-12"))),
    )
    promise(mads, cy.id, was)
    seen = shown_promise(mads, cy.id)
    promise(nina, cy.id, is_now)
    for day in [some(on("01-14")), none] {
      expect mads.send(Server.promises.set(seen, day)) fails e and e.code == "changed_elsewhere"
    }

    expect open_job(cy.client).promised == is_now
  })
}

test "of two mechanics who promise a day at once, the second is refused" with scenarios {
  play(() => {
    Monday { mads, nina, cy, .. } = monday_morning()
    (mechanics, days) = ([copy mads, copy nina], [on("01-12"), on("01-13")])
    seen = shown_promise(mads, cy.id)
    replies = simulate(only: [], () => tasks.map_index(2, i => {
      mechanics[i].post_call(Server.promises.set(seen, days[i]))
    }))

    expect replies.count(it => it.contains("changed_elsewhere")) == 1
    expect days.map(day => open_job(cy.client).promised == day)
      == replies.map(it => it.status() == 200)
  })
}

test "a promise outlasts whatever else happens to the repair" with scenarios {
  play(() => {
    Monday { mads, cy, .. } = monday_morning()
    promise(mads, cy.id, on("01-12"))
    start_on(mads, cy.id)
    set_down(mads, cy.id, 600)
    set_estimate(mads, cy.id, Estimate { minutes: 30, awaits_parts: true })
    change_request(cy.client, carrying(seats: 1))
    mark_finished(mads, cy.id)
    mads.send(Server.repairs.reopen(cy.id))
    kill()
    start([])
    expect open_job(cy.client).promised == on("01-12")
  })
}

test "the work that's promised by a day is that of the other unfinished repairs" with scenarios {
  play(() => {
    Monday { mads, ann, bo, cy, di, .. } = monday_morning()
    promise(mads, cy.id, on("01-11"))
    for id in [ann.id, bo.id] { promise(mads, id, on("01-12")) }
    days = ["01-08", "01-11", "01-12", "02-01"].map(on)
    expect days.map(day => mads.send(Server.promises.work_by(di.id, day))) == [0, 240, 450, 450]
    expect days.map(day => mads.send(Server.promises.work_by(cy.id, day))) == [0, 0, 210, 210]

    // It still counts if it's started, waits for parts or is late.
    start_on(mads, ann.id)
    set_estimate(mads, cy.id, Estimate { minutes: 240, awaits_parts: true })
    wait_until(january("13T10:00"))
    mark_finished(mads, bo.id)
    expect mads.send(Server.promises.work_by(di.id, on("01-13"))) == 360
    mads.send(Server.requests.cancel(cy.id))
    expect mads.send(Server.promises.work_by(di.id, on("01-13"))) == 120
  })
}

fn late_count(mechanic: TestClient) -> Int { mechanic.send(Server.desk.overview()).late }

test "a repair is late while it's unfinished after its day, even if it waits for parts"
    with scenarios {
  play(() => {
    Monday { mads, cy, .. } = monday_morning()
    promise(mads, cy.id, on("01-12"))
    set_estimate(mads, cy.id, Estimate { minutes: 240, awaits_parts: true })
    wait_until(january("12T23:59"))
    since = checkpoint()
    expect mads.send(Server.desk.overview()).unranked.map(it => it.timing) == [:due]
    expect late_count(mads) == 0 and not open_job(cy.client).is_late

    wait_until(january("13T00:01"))
    expect mads.send(Server.desk.overview()).unranked.map(it => it.timing) == [:late]
    expect late_count(mads) == 1 and open_job(cy.client).is_late
    expect news_since(since, "cy") is none

    mark_finished(mads, cy.id)
    expect late_count(mads) == 0 and repair(mads, cy.id).timing is :on_time
    expect not open_job(cy.client).is_late
    mads.send(Server.repairs.reopen(cy.id))
    expect late_count(mads) == 1 and repair(mads, cy.id).promised == on("01-12")
  })
}
