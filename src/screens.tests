// Whatever people type, the screens have room for it. These tests run in Chromium.
import test_tabs { BrowserTab, css }
import server/scenarios { TestClient }
import ../share/load { Load }
import ./helpers/accounts { accept_invitation, send_invitation, signed_in }
import ./helpers/calendar { on }
import ./helpers/mechanics { book_in, mark_finished, promise, set_estimate, start_on }
import ./job { Estimate, Request }
import ./lending
import ./loaner { Bike }
import ./main { play }
import ./requests
import ./loaners
import ./roles { Role }

const heaviest = Load { seats: 8, kilos: 500 }

// W is the widest letter, and a line can't break between two of them.
fn widest(size: Int) -> Text { "W".repeat(size) }

fn longest_request() -> Request {
  Request { bike: widest(60), problem: widest(1_000), need: heaviest, phone: "8".repeat(30) }
}

fn book_longest(mads: TestClient) -> Text { book_in(mads, widest(100), longest_request()) }

fn add_longest_loaner(mads: TestClient, number: Int) -> Text {
  bike = Bike { name: "{widest(29)}{number}", model: widest(60), capacity: heaviest }
  mads.send(Server.loaners.add(bike))
}

fn longest_named_account(mads: TestClient, login: Str, role: Role) -> TestClient {
  accept_invitation(send_invitation(mads, login, role, full_name: widest(100)))
  signed_in(login)
}

// Nothing spills out of its box, is cut off, or has to be scrolled to sideways. A closed select's
// options have no box to measure.
fn expect_to_fit(tab: BrowserTab) {
  for width in [390, 1280] {
    tab.resize(width, 800)
    expect not tab.overflows_horizontally(css("html"))
    expect not tab.overflows_horizontally(css("main :not(svg, svg *, option, .sr-only)"))
  }
}

test "with each text at its longest, the screens fit a phone and a laptop"
    with scenarios, test_tabs {
  set_time_limit(3m)
  play(() => {
    mads = signed_in("admin")
    riders = List.filled_by(5, _ => book_longest(mads))
    for number, id in riders {
      mads.send(Server.lending.lend(add_longest_loaner(mads, number), id))
    }

    mark_finished(mads, riders[0])
    for id in riders[1..3] {
      set_estimate(mads, id, Estimate { minutes: 5_995, note: widest(500) })
    }

    // A loaner is held for each of these two, and the rest wait.
    ann = longest_named_account(mads, "ann", :customer)
    (anns_job, holder) = (ann.send(Server.requests.add(longest_request())), book_longest(mads))
    for number in 5..7 { _ = add_longest_loaner(mads, number) }
    waiting = List.filled_by(6, _ => book_longest(mads))

    for id in [anns_job, riders[4], waiting[1], waiting[2]] {
      set_estimate(mads, id, Estimate { minutes: 5_995, awaits_parts: id == waiting[2] })
    }

    for id in [anns_job, riders[1], riders[2], waiting[1], waiting[2]] {
      promise(mads, id, on("03-10"))
    }

    start_on(longest_named_account(mads, "nina", :mechanic), riders[4])
    start_on(mads, waiting[1])

    expect_to_fit(ann.open_tab("/"))
    tab = mads.open_tab("/")
    expect_to_fit(tab)
    for address in ["/loaners"]
        + [riders[1], riders[4], holder, waiting[0]].map(id => "/repairs/{id}") {
      tab.visit(address)
      expect_to_fit(tab)
    }

    for button in ["Change or withdraw", "Put down: {widest(100)}"] {
      tab.visit("/repairs/{waiting[1]}")
      tab.click(button)
      expect_to_fit(tab)
    }

    tab.visit("/")
    tab.click("Move a day")
    tab.type("New day", "2027-03-17")
    expect_to_fit(tab)
    tab.click("Move them")
    expect tab.count(css(".to-call li")) == 4
    expect_to_fit(tab)
  })
}

test "a started repair's time stays on one line, however wide the phone is"
    with scenarios, test_tabs {
  set_time_limit(3m)
  play(() => {
    mads = signed_in("admin")
    start_on(mads, book_in(mads, "Di", longest_request(), minutes: 110))
    (tab, time) = (mads.open_tab("/"), css(".started .work-time"))
    expect tab.texts(time) == ["1 h 50 min"]
    tab.resize(1280, 800)
    one_line = tab.bounding_box(time).height
    for width in 320..=480 by 10 {
      tab.resize(width, 800)
      expect tab.bounding_box(time).height < 1.5 * one_line
    }
  })
}
