import test_tabs { css }
import server/scenarios { becomes_true, wait }
import ./helpers/accounts { joined, signed_in }
import ./helpers/customers { carrying }
import ./helpers/mechanics { book_in, mark_collected, mark_finished, set_estimate }
import ./helpers/workshops { Monday, monday_morning }
import ./job { Estimate, Request }
import ./main { play }
import ./requests

test "a mechanic sorts, searches and filters all the repairs" with scenarios, test_tabs {
  play(() => {
    mads = signed_in("admin")
    closed = book_in(mads, "Bo", carrying(seats: 1))
    mark_finished(mads, closed)
    mark_collected(mads, closed)
    wait(24h)
    _ = book_in(mads, "Ann", Request { ..carrying(seats: 1), bike: "Nihola" }, minutes: 30)
    _ = book_in(mads, "Cy", carrying(seats: 1))

    (tab, names) = (mads.open_tab("/repairs"), css(".row-link"))
    expect tab.texts(names) == ["Cy", "Ann", "Bo"]
    expect tab.texts(css("td .badge")) == ["Needs an estimate", "In the queue", "Collected"]
    tab.click("Customer")
    expect tab.texts(names) == ["Ann", "Bo", "Cy"]
    tab.type(css("input[type=search]"), "bullitt brakes")
    expect becomes_true(5s, () => tab.texts(names) == ["Bo", "Cy"])
    tab.click(css("button:not(th button)", text: "Status"))
    tab.click("Collected")
    expect tab.texts(names) == ["Bo"]
  })
}

test "sorting by status goes by how far each repair has come" with scenarios, test_tabs {
  play(() => {
    Monday { mads, ann, bo, di, .. } = monday_morning()
    _ = book_in(mads, "Ed", carrying(seats: 1))
    mark_finished(mads, ann.id)
    set_estimate(mads, bo.id, Estimate { minutes: 90, awaits_parts: true })
    mads.send(Server.requests.cancel(di.id))

    (tab, heading) = (mads.open_tab("/repairs"), css("th button", text: "Status"))
    tab.click(heading)
    expect tab.texts(css(".row-link")) == ["Ed", "cy", "bo", "ann", "di"]
    tab.click(heading)
    expect tab.texts(css(".row-link")) == ["di", "ann", "bo", "cy", "Ed"]
  })
}

test "a customer who types a mechanic's address sees nobody's repair" with scenarios, test_tabs {
  play(() => {
    id = book_in(signed_in("admin"), "Oskar", carrying(seats: 1))
    tab = joined("ann").open_tab(each("/repairs", "/repairs/{id}"))
    expect tab.is_visible("Go to the front page") and not tab.screen().contains("Oskar")
  })
}
