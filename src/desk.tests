import test_tabs { css }
import server/scenarios { move_clock, wait }
import ./helpers/accounts { signed_in }
import ./helpers/calendar { january, on, wait_until }
import ./helpers/customers { carrying }
import ./helpers/mechanics {
  add_loaner, book_in, mark_collected, mark_finished, plan_of, promise, repair, set_down,
  set_estimate, start_on, summary,
}
import ./helpers/workshops { Monday, add_rider, busy_workshop, monday_morning }
import ./job { Estimate }
import ./lending
import ./main { play }

test "the desk ranks what can be worked on, and counts each waiting customer once" with scenarios {
  play(() => {
    desk = busy_workshop().send(Server.desk.overview())
    expect desk.ready.map(summary) == ["Cy:Hal"]
    expect desk.ranked.map(summary) == ["Bo:Gus", "Jo:", "Di:", "Ann:", "Hal:", "Flo:"]
    expect desk.unranked.map(it => copy it.customer_name) == ["Ed", "Gus", "Ida"]
  })
}

type FewSeats = Int where 0 <= it <= 2
type Crates = Int where 1 <= it <= 3
type HalfHours = Int where 1 <= it <= 4

test "going down the desk gives each loaner to the customer that it named" (
  bikes: [(FewSeats, Crates); 3],
  jobs: [(FewSeats, Crates, HalfHours); 7],
  fetches_loaner: [Bool; 7],
  is_finished: [Bool; 3],
) with scenarios {
  set_time_limit(5m)
  play(() => {
    mads = signed_in("admin")
    for i, (seats, crates) in bikes {
      _ = add_loaner(mads, "{i}", seats: seats, kilos: crates * 20)
    }

    for i, (seats, crates, length) in jobs {
      id = book_in(mads, "{i}", carrying(seats: seats, kilos: crates * 20), minutes: length * 30)
      if fetches_loaner[i] and repair(mads, id).loan is :offered(loaner) {
        mads.send(Server.lending.lend(loaner.id, id))
      }

      if is_finished.get(i) == true { mark_finished(mads, id) }
    }

    // The desk looks only one rider ahead for each loaner, so it's read again after each repair.
    for _ in jobs {
      desk = mads.send(Server.desk.overview())
      step = copy (desk.ready + desk.ranked)[0]
      if desk.ready.is_empty() { mark_finished(mads, step.repair.id) }
      mark_collected(mads, step.repair.id)
      helped = step.helps else continue
      expect repair(mads, helped.id).loan.bike() == step.repair.loan.bike()
    }
  })
}

// The owner has settled this. Ida waits, until Mule is back and Hal's hold can move to it.
test "a loaner that's back early goes by the line, and not by the desk's forecast" with scenarios {
  play(() => {
    mads = signed_in("admin")
    mark_finished(mads, add_rider(mads, "Cy", "Mule", carrying(kilos: 80), 30))
    dis_job = add_rider(mads, "Di", "Ox", carrying(kilos: 150), 30)
    hals_job = book_in(mads, "Hal", carrying(kilos: 50))
    _ = book_in(mads, "Ida", carrying(kilos: 120))
    desk = mads.send(Server.desk.overview())
    expect (desk.ready + desk.ranked).map(summary) == ["Cy:Hal", "Di:Ida"]

    mark_finished(mads, dis_job)
    mark_collected(mads, dis_job)
    expect repair(mads, hals_job).loan.bike()?.name == "Ox"
    expect mads.send(Server.desk.overview()).ready.map(summary) == ["Cy:"]
  })
}

test "a started repair leaves the ranking, and its loaner is counted first" with scenarios {
  play(() => {
    Monday { mads, nina, ann, bo, .. } = monday_morning()
    expect plan_of(mads) == " | bo:cy di: ann: cy:"
    start_on(mads, ann.id)
    expect plan_of(mads) == "ann:cy | di: bo: cy:"

    // Hers is still the second to be started, whatever the clock says.
    move_clock(each(0s, -5s, -1h))
    start_on(nina, bo.id)
    expect plan_of(nina) == "ann:cy bo: | di: cy:"
    set_down(mads, ann.id, 5)
    start_on(mads, ann.id)
    expect plan_of(nina) == "bo:cy ann: | di: cy:"

    mark_finished(nina, ann.id)
    expect plan_of(nina) == "bo: | di: cy:"
    expect nina.send(Server.desk.overview()).ready.map(summary) == ["ann:cy"]
  })
}

test "nobody is counted against a loaner that comes after their own started repair" with scenarios {
  play(() => {
    Monday { mads, nina, bo, cy, .. } = monday_morning()
    start_on(mads, cy.id)
    expect plan_of(mads) == "cy: | di: bo: ann:"
    set_down(nina, cy.id, 20)
    expect plan_of(mads) == " | cy: di: bo: ann:"
    start_on(mads, bo.id)
    start_on(nina, cy.id)
    expect plan_of(mads) == "bo:cy cy: | di: ann:"
  })
}

test "a promised repair heads the ranking once it's due, and a longer one is due sooner"
    with scenarios {
  play(() => {
    Monday { mads, cy, .. } = monday_morning()
    (minutes, eve, first_day) = each((240, 14, 15), (479, 14, 15), (480, 13, 14))
    set_estimate(mads, cy.id, Estimate { minutes })
    promise(mads, cy.id, on("01-18"))
    wait_until(january("{eve}T23:59"))
    expect plan_of(mads) == " | bo:cy di: ann: cy:"
    wait_until(january("{first_day}T00:00"))
    expect plan_of(mads) == " | cy: di: bo: ann:"
  })
}

test "due repairs go by their day, and within a day by their rate" with scenarios {
  play(() => {
    Monday { mads, nina, ann, bo, cy, di, .. } = monday_morning()
    promise(mads, cy.id, on("01-11"))
    for id in [ann.id, bo.id] { promise(mads, id, on("01-12")) }
    expect plan_of(mads) == " | cy: bo: ann: di:"
    promise(nina, cy.id, none)
    expect plan_of(mads) == " | bo:cy ann: di: cy:"

    // A late one stays ahead of those that are only due, and a started one of them all.
    promise(mads, ann.id, on("01-11"))
    wait_until(january("12T10:00"))
    start_on(mads, di.id)
    expect plan_of(mads) == "di: | ann:cy bo: cy:"
  })
}

// ## Through the page

test "the desk shows each figure, and the reason for each place" with scenarios, test_tabs {
  play(() => {
    tab = busy_workshop().open_tab("/")
    expect tab.texts(css(".stats dd"))
      == ["5 people", "1 of 7", "12 h 20 min", "2 bikes", "0 repairs"]
    expect tab.texts(css(".first h2")) == ["Bo's Bullitt"]
    expect tab.texts(css(".rider p"))
      == ["Bo gets their own bike back", "Gus gets Van, for 2 child seats"]

    expect tab.texts(css(".later a"))
      == ["Jo", "Di", "Ann", "Hal", "Flo"].map(it => "{it}'s Bullitt")
    expect tab.texts(css(".rank")) == ["2", "3", "4", "5", "6"]
    expect tab.texts(css(".rate")) == ["1.33", "1.20", "1.00", "0.50", "0.33", "0.25"]
    expect tab.texts(css(".reckoning"))[..2] == ["2 people in 1 h 30 min", "1 person in 50 min"]
    expect tab.attribute(css(".later li:nth-child(2) .bar"), "style")?.contains("75%") == true
    expect tab.texts(css(".later .outlook"))[0] == "Frees Pony, with nobody left in line for it"

    expect tab.texts(css(".stranded a")) == ["Flo", "Gus", "Hal", "Ida", "Jo"]
    expect tab.texts(css(".need"))[2..] == ["80 kg", "1 child seat and 30 kg", "10 kg"]
    expect tab.texts(css(".stranded .outlook")) == [
      "Waits for their own bike, which is repair 6",
      "Gets Van after repair 1",
      "Gets Mule when Cy collects",
      "No loaner in sight",
      "Pony is held for them",
    ]
    expect tab.texts(css(".ready .outlook")) == ["Frees Mule for Hal"]
    expect tab.texts(css("#unranked .badge"))
      == ["Waiting for parts", "Needs an estimate", "Needs an estimate"]
  })
}

test "a mechanic finishes the first repair, and passes its loaner on" with scenarios, test_tabs {
  play(() => {
    tab = busy_workshop().open_tab("/")
    tab.click("Mark finished: Bo")
    tab.click("It's finished")
    expect tab.texts(css(".rider p")) == ["Jo gets their own bike back"]
    tab.click("Hand back: Bo")
    expect tab.has_text(css("dialog"), "Check that they've brought Van back.")
    tab.click("Hand it back")
    tab.click("Lend Van to Gus")
    expect tab.texts(css(".stranded a")) == ["Flo", "Hal", "Ida", "Jo"]

    tab.click("Change estimate: Ed")
    tab.click("It can't be finished until parts arrive")
    tab.click("Save")
    expect tab.texts(css(".rider strong")) == ["Ed", "Flo"] and tab.texts(css(".rate"))[0] == "8.00"
  })
}

test "the desk lists the stands above the ranking, with the reader's own first"
    with scenarios, test_tabs {
  play(() => {
    Monday { mads, nina, ann, bo, cy, .. } = monday_morning()
    start_on(mads, ann.id)
    wait(5m)
    start_on(nina, bo.id)
    (his, hers) = (mads.open_tab("/"), nina.open_tab("/"))
    expect his.texts(css(".started a")) == ["ann's Bullitt", "bo's Bullitt"]
    expect hers.texts(css(".started a, .first a, .later a"))
      == ["bo", "ann", "di", "cy"].map(it => "{it}'s Bullitt")
    expect hers.texts(css(".stand")) == [
      "On nina's stand since Monday 11 January at 10:05",
      "On mads's stand since Monday 11 January at 10:00",
    ]
    expect hers.texts(css(".started .outlook"))
      == ["Frees Van, with nobody left in line for it", "Frees Trike for cy"]
    expect hers.texts(css(".stranded .outlook"))
      == ["Gets Trike after ann's repair, which is started"]
    expect hers.texts(css(".stats dd"))[2] == "8 h 20 min" and hers.is_visible("Start this next")

    for id in [ann.id, bo.id] { set_down(mads, id, 60) }
    start_on(mads, cy.id)
    wait(5s)
    expect hers.texts(css(".stranded .outlook"))
      == ["Waits for their own bike, which is on mads's stand"]
  })
}

test "a new workshop's desk says what to do" with scenarios, test_tabs {
  play(() => {
    tab = signed_in("admin").open_tab("/")
    expect tab.texts(css(".stats dd")) == ["0 people", "0 of 0", "0 min", "0 bikes", "0 repairs"]
    expect tab.is_visible("Add your spare bikes.") and tab.is_visible("Nobody is stranded.")
  })
}

test "a 100-letter name stays inside the top card" with scenarios, test_tabs {
  play(() => {
    mads = signed_in("admin")
    _ = book_in(mads, "W".repeat(100), carrying(seats: 2), minutes: 30)
    tab = mads.open_tab("/")
    tab.resize(each(390, 1280), 800)
    expect not tab.overflows_horizontally(css(".first"))
    expect not tab.overflows_horizontally(css("html"))
  })
}

test "on a phone, the work in the queue takes one line" with scenarios, test_tabs {
  play(() => {
    tab = busy_workshop().open_tab("/")
    tab.resize(390, 800)
    expect tab.bounding_box(css(".stats dd", text: "12 h 20 min")).height
      == tab.bounding_box(css(".stats dd", text: "5 people")).height
  })
}

test "on a phone, an unranked repair shows what its owner is riding" with scenarios, test_tabs {
  play(() => {
    tab = busy_workshop().open_tab("/")
    tab.resize(390, 800)
    expect tab.texts(css("#unranked small"))[0] == "Asked now · riding Bus"
    expect not tab.overflows_horizontally(css("#unranked small"))
  })
}

test "each link in the navigation leads to its screen, and back to the desk"
    with scenarios, test_tabs {
  play(() => {
    tab = signed_in("admin").open_tab("/")
    for section in ["Repairs", "Loaners", "People"] {
      tab.click(section)
      expect tab.address() == "/{section.lower_ascii()}"
      tab.click("Desk")
      expect tab.texts(css("h1")) == ["The desk"]
    }
  })
}
