import test_tabs { css }
import server/scenarios { becomes_true, wait }
import ./account { joined, signed_in }
import ./job { Request }
import ./main { play }
import ./repairs { book_in, mark_collected, mark_finished }
import ./requests { carrying }

test "a mechanic sorts, searches and filters all the repairs" with scenarios, test_tabs {
  play(() => {
    mads = signed_in("admin")
    closed = book_in(mads, "Bo", carrying(seats: 1))
    mark_finished(mads, closed)
    mark_collected(mads, closed)
    wait(24h)
    _ = book_in(mads, "Ann", Request { ..carrying(seats: 1), bike: "Nihola" }, minutes: 30)
    _ = book_in(mads, "Cy", carrying(seats: 1))

    (tab, names) = (mads.open_tab("/repairs"), css(".row-link"))
    expect tab.texts(names) == ["Cy", "Ann", "Bo"]
    expect tab.texts(css("td .badge")) == ["Needs an estimate", "In the queue", "Collected"]
    tab.click("Customer")
    expect tab.texts(names) == ["Ann", "Bo", "Cy"]
    tab.type(css("input[type=search]"), "bullitt brakes")
    expect becomes_true(5s, () => tab.texts(names) == ["Bo", "Cy"])
    tab.click(css("button:not(th button)", text: "Status"))
    tab.click("Collected")
    expect tab.texts(names) == ["Bo"]
  })
}

test "a customer who types a mechanic's address sees nobody's repair" with scenarios, test_tabs {
  play(() => {
    id = book_in(signed_in("admin"), "Oskar", carrying(seats: 1))
    tab = joined("ann").open_tab(each("/repairs", "/repairs/{id}"))
    expect tab.is_visible("Go to the front page") and not tab.screen().contains("Oskar")
  })
}
