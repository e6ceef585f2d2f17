import tasks
import test_tabs { css }
import server/scenarios { TestClient, checkpoint, kill, wait }
import ./helpers/accounts { signed_in }
import ./helpers/customers { carrying, open_job }
import ./helpers/mails { news_since }
import ./helpers/mechanics {
  book_in, mark_finished, placement, repair, set_down, set_estimate, start_on,
}
import ./helpers/workshops { Monday, monday_morning }
import ./main { play }
import ./people
import ./repairs
import ./requests
import ./desk

fn who_has(mechanic: TestClient, id: Str) -> Text? { repair(mechanic, id).stand?.mechanic_name }

test "a repair is on one stand, a mechanic has one repair, and a refusal says why" with scenarios {
  play(() => {
    Monday { mads, nina, ann, bo, di, .. } = monday_morning()
    since = checkpoint()
    start_on(mads, ann.id)
    expect start_on(nina, ann.id) fails e and e.message == "mads has that repair on their stand."
    expect start_on(mads, ann.id) fails e and e.message == "That repair is already on your stand."
    expect start_on(mads, di.id) fails e
      and e.message == "ann's Bullitt is on your stand. Finish it or put it down first."
    start_on(nina, bo.id)
    expect [ann, bo, di].map(it => who_has(mads, it.id)) == [some("mads"), some("nina"), none]
    expect [ann, bo, di].map(it => open_job(it.client).is_started) == [true, true, false]
    wait(1m)
    expect news_since(since, "ann") is none
  })
}

test "of two mechanics who start one repair at once, just one gets it" with scenarios {
  play(() => {
    Monday { mads, nina, ann, .. } = monday_morning()
    mechanics = [copy mads, copy nina]
    replies = simulate(only: [], () => tasks.map_index(2, i => {
      mechanics[i].post_call(Server.stands.start(ann.id))
    }))

    expect replies.count(it => it.status() == 200) == 1
    (winner, refusal) = if replies[0].status() == 200 { ("mads", 1) } else { ("nina", 0) }
    expect who_has(mads, ann.id) == winner
    expect replies[refusal].contains("{winner} has that repair on their stand.")
  })
}

test "a mechanic who starts two repairs at once gets just one" with scenarios {
  play(() => {
    Monday { mads, ann, bo, .. } = monday_morning()
    ids = [copy ann.id, copy bo.id]
    replies = simulate(only: [], () => tasks.map_index(2, i => {
      mads.post_call(Server.stands.start(ids[i]))
    }))

    expect replies.count(it => it.contains("is on your stand. Finish it")) == 1
    expect ids.map(id => who_has(mads, id) == "mads") == replies.map(it => it.status() == 200)
  })
}

test "nobody can start a repair that can't be worked on" with scenarios {
  play(() => {
    mads = signed_in("admin")
    id = book_in(mads, "Ann", carrying(seats: 2))
    expect start_on(mads, id) fails e and e.message == "That repair needs an estimate first."
    set_estimate(mads, id, Estimate { minutes: 30, awaits_parts: true })
    expect start_on(mads, id) fails e and e.message == "That repair is waiting for parts."
    set_estimate(mads, id, Estimate { minutes: 30 })
    mark_finished(mads, id)
    expect start_on(mads, id) fails e and e.message == "That repair has already been finished."
  })
}

test "any mechanic can put a repair down, from a screen that shows whose stand it's on"
    with scenarios {
  play(() => {
    Monday { mads, nina, cy, .. } = monday_morning()
    start_on(mads, cy.id)
    on_his_stand = placement(nina, cy.id)
    set_estimate(nina, cy.id, Estimate { minutes: 200, note: "New pads" })
    set_down(nina, cy.id, 20)
    expect who_has(mads, cy.id) is none
    expect open_job(cy.client).estimate == Estimate { minutes: 20, note: "New pads" }

    late = Server.stands.put_down(on_his_stand, 90)
    expect mads.send(late) fails e and e.message == "That repair isn't on a stand."
    start_on(nina, cy.id)
    expect mads.send(late) fails e and e.message == "That repair is now on nina's stand."
    expect who_has(mads, cy.id) == "nina" and repair(mads, cy.id).estimate?.minutes == 20
  })
}

type Interruption = finished | awaits_parts | disabled | demoted

test "a stand outlasts a restart, and once it's emptied, undoing the cause doesn't fill it"
    with scenarios {
  play(() => {
    Monday { mads, mads_id, nina, bo, .. } = monday_morning()
    start_on(mads, bo.id)
    kill()
    scenarios.start([])
    expect who_has(nina, bo.id) == "mads"

    (admin, cause) = (signed_in("admin"), Interruption.all[each(0..4)])
    for is_undoing in [false, true] {
      match cause {
        :finished if is_undoing => nina.send(Server.repairs.reopen(bo.id))
        :finished => mark_finished(nina, bo.id)
        :awaits_parts =>
          set_estimate(nina, bo.id, Estimate { minutes: 90, awaits_parts: not is_undoing })
        :disabled => admin.send(Server.people.set_disabled(mads_id, not is_undoing))
        :demoted => admin.send(
          Server.people.set_role(mads_id, if is_undoing { :mechanic } else { :customer })
        )
      }

      expect who_has(nina, bo.id) is none and not open_job(bo.client).is_started
    }

    expect nina.send(Server.desk.overview()).ranked[0].repair.id == bo.id
    start_on(signed_in("mads"), bo.id)
  })
}

test "canceling a repair empties its stand, and promoting its mechanic doesn't" with scenarios {
  play(() => {
    Monday { mads, mads_id, nina, ann, di, .. } = monday_morning()
    start_on(mads, di.id)
    signed_in("admin").send(Server.people.set_role(mads_id, :admin))
    expect who_has(nina, di.id) == "mads"
    nina.send(Server.requests.cancel(di.id))
    expect who_has(nina, di.id) is none
    start_on(mads, ann.id)
  })
}

test "a customer can't start or put down even their own repair" with scenarios {
  play(() => {
    Monday { mads, ann, .. } = monday_morning()
    expect start_on(ann.client, ann.id) fails e and e.kind is :forbidden
    start_on(mads, ann.id)
    expect ann.client.send(Server.stands.put_down(placement(mads, ann.id), 5)) fails e
      and e.kind is :forbidden
  })
}

// ## Through the page

test "a mechanic starts a repair from the desk, and its customer's page says so"
    with scenarios, test_tabs {
  play(() => {
    Monday { mads, nina, ann, .. } = monday_morning()
    (desk, phone) = (mads.open_tab("/"), ann.client.open_tab("/"))
    hers = nina.open_tab("/repairs/{ann.id}")
    desk.click("Start: ann")
    wait(5s)
    expect desk.texts(css(".started a")) == ["ann's Bullitt"]
    expect hers.texts(css(".stand")) == ["On mads's stand since Monday 11 January at 10:00"]
    expect phone.texts(css("h1")) == ["We're working on your bike"]
    expect not phone.screen().contains("mads")

    desk.click("Start: di")
    expect desk.is_visible("ann's Bullitt is on your stand. Finish it or put it down first.")
  })
}

test "a started repair's page says that it's on a stand, and the list of repairs doesn't"
    with scenarios, test_tabs {
  play(() => {
    Monday { mads, di, .. } = monday_morning()
    (page, heading) = (mads.open_tab("/repairs/{di.id}"), css("h1 + .badge"))
    page.click("Start: di")
    expect page.texts(heading) == ["On a stand"]
    expect mads.open_tab("/repairs").texts(css("td .badge")) == List.filled(4, "In the queue")
    page.click("Put down: di")
    page.type("Minutes of work left", "20")
    page.click("Put it down")
    expect page.texts(heading) == ["In the queue"]
  })
}

test "a repair is put down with the minutes that are left" with scenarios, test_tabs {
  play(() => {
    Monday { mads, nina, cy, .. } = monday_morning()
    start_on(mads, cy.id)
    tab = nina.open_tab(each("/", "/repairs/{cy.id}"))
    tab.click("Put down: cy")
    tab.type("Minutes of work left", "4")
    tab.click("Put it down")
    expect tab.is_visible("Enter from 5 to 6,000 minutes.") and who_has(nina, cy.id) == "mads"
    tab.type("Minutes of work left", "20")
    tab.click("Put it down")
    expect cy.client.open_tab("/").texts(css("main > div > hgroup > *"))
      == ["Your bike is in the queue", "It needs about 20 min of work."]
    tab.click("Start: cy")
    expect who_has(nina, cy.id) == "nina"
  })
}

test "a repair isn't put down if it has changed hands since the dialog opened"
    with scenarios, test_tabs {
  play(() => {
    Monday { mads, nina, cy, .. } = monday_morning()
    start_on(mads, cy.id)
    tab = mads.open_tab("/")
    tab.click("Put down: cy")
    tab.type("Minutes of work left", "90")
    tab.set_network(:offline)
    set_down(nina, cy.id, 20)
    start_on(nina, cy.id)
    tab.set_network(:ok)
    wait(each(0s, 30s))
    tab.click("Put it down")
    expect who_has(nina, cy.id) == "nina" and repair(nina, cy.id).estimate?.minutes == 20
  })
}
