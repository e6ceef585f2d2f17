import test_tabs { css, open_tab }
import server/scenarios { anonymous, kill, start, wait }
import ./helpers/accounts { join_by_form, joined, signed_in }
import ./helpers/customers { carrying, change_request, customer, open_job }
import ./helpers/mechanics { book_in }
import ./main { play }

test "a customer has one open repair at a time" with scenarios {
  play(() => {
    (ann, first) = customer("ann", carrying(seats: 2))
    expect ann.send(Server.requests.add(carrying(kilos: 50))) fails e
      and e.message.starts_with("You already have a repair")
    ann.send(Server.requests.cancel(first))
    expect ann.send(Server.requests.cancel(first)) fails e
      and e.message == "That repair has been canceled."
    second = ann.send(Server.requests.add(carrying(kilos: 50)))
    own = ann.send(Server.requests.mine())
    expect own.open?.id == second and own.earlier.map(it => copy it.id) == [first]
    ann.send(Server.requests.cancel(second))
    expect ann.send(Server.requests.mine()).earlier.map(it => copy it.id) == [second, first]
  })
}

test "an account can ask for ten repairs in a day, and then has to ask at the desk" with scenarios {
  play(() => {
    ann = joined("ann")
    for _day in 0..2 {
      wait(24h)
      for _ in 0..10 {
        ann.send(Server.requests.cancel(ann.send(Server.requests.add(carrying(seats: 2)))))
      }

      kill()
      start([])
      expect ann.send(Server.requests.add(carrying(seats: 2))) fails e
        and e.message == "That's too many requests for one day. Please ask at the desk."
    }

    // Nobody else is held to her count, and the desk has no limit.
    _ = customer("bo", carrying(seats: 2))
    mads = signed_in("admin")
    for _ in 0..11 { _ = book_in(mads, "Ann", carrying(seats: 2)) }
  })
}

test "whoever wants a loaner has to say what they carry" with scenarios {
  play(() => {
    expect customer("bo", carrying()) fails e and e.message.contains("how many children or kilos")
    (ann, _) = customer("ann", Request { ..carrying(), wants_loaner: false })
    expect change_request(ann, carrying()) fails e
      and e.message.contains("how many children or kilos")
  })
}

test "a stranger can't see, change or cancel someone's repair" with scenarios {
  play(() => {
    ((_, id), bo) = (customer("ann", carrying(seats: 2)), joined("bo"))
    expect bo.send(Server.requests.mine()) == OwnJobs {}
    changing = Server.requests.change(id, Edit.of(carrying(seats: 2), carrying(seats: 1)))
    expect bo.send(changing) fails e and e.kind is :not_found
    expect bo.send(Server.requests.cancel(id)) fails e and e.kind is :not_found
    expect anonymous().send(Server.requests.mine()) fails e and e.kind is :signed_out
  })
}

test "a request is saved once, even if it's sent again after the server is killed" with scenarios {
  play(() => {
    ann = joined("ann")
    same_call = ann.with_header("idempotency-key", "k1")
    id = same_call.send(Server.requests.add(carrying(seats: 2)))
    kill()
    start([])
    expect same_call.send(Server.requests.add(carrying(seats: 2))) == id
    expect open_job(ann).id == id
  })
}

// ## Through the page

test "a new customer asks for a repair, changes it and cancels it" with scenarios, test_tabs {
  play(() => {
    tab = open_tab("/")
    join_by_form(tab, "ann")
    tab.type("Bike", "Nihola")
    tab.type("What's wrong?", "The chain skips.")
    tab.type("Child seats", "20")
    tab.click("Ask for a repair")
    expect tab.is_visible("Enter from 0 to 8 seats.")
    tab.type("Child seats", "2")
    expect tab.count(css(".child")) == 2
    tab.click("Ask for a repair")
    expect tab.is_visible("We've got your request") and tab.is_visible("2 child seats")

    tab.click("Change")
    tab.type("Freight in kg", "15")
    tab.click("Save")
    expect tab.is_visible("2 child seats and 15 kg")

    tab.click("Cancel the repair")
    tab.click("Keep it")
    expect tab.is_visible("The chain skips.")
    tab.click("Cancel the repair")
    tab.click("Cancel it")
    expect tab.texts(css(".earlier .badge")) == ["Canceled"] and tab.value("Bike") == ""
  })
}

test "a repair is asked for once, whatever the network does" with scenarios, test_tabs {
  play(() => {
    tab = joined("ann").open_tab("/")
    tab.type("Bike", "Nihola")
    tab.type("What's wrong?", "The chain skips.")
    tab.click("A loaner is needed until it's fixed")
    tab.set_network(each(:lost_request(1), :lost_reply(1), :repeat(5s)))
    tab.click("Ask for a repair")
    wait(45s)
    expect tab.is_visible("We've got your request")
    expect not tab.has_text(css("body"), "You already have a repair")
  })
}

test "a sign-out clears the repair from every tab" with scenarios, test_tabs {
  play(() => {
    (ann, _) = customer("ann", carrying(seats: 2))
    tab = ann.open_tab("/")
    expect tab.is_visible("Bullitt")
    ann.open_tab("/").click("Sign out")
    expect tab.is_visible("Sign in") and not tab.is_visible("Bullitt")
  })
}
