import test_tabs { css }
import server/scenarios
import ../share/load { Load }
import ./helpers/accounts { joined, signed_in }
import ./helpers/customers { carrying }
import ./helpers/mechanics { add_loaner, book_in }
import ./main { play }
import ./lending

test "a mechanic adds a loaner, and the smallest is listed first" with scenarios, test_tabs {
  play(() => {
    mads = signed_in("admin")
    tab = mads.open_tab("/loaners")
    expect tab.has_text(css("main"), "There are no loaners yet.")
    _ = add_loaner(mads, "Mule", kilos: 100)
    tab.click("Add a loaner")
    tab.type("Name", "MULE")
    tab.click("Add")
    expect tab.is_visible("Say how many seats or kilos it carries.")
    tab.type("Child seats", "2")
    tab.click("Add")
    expect tab.is_visible("Another loaner has that name.")
    tab.type("Name", "Trike")
    tab.click("Add")
    expect tab.texts(css(".fleet h2")) == ["Trike", "Mule"]
    expect tab.texts(css(".capacity")) == ["Carries 2 child seats", "Carries 100 kg"]
  })
}

test "a customer can't see or add to the loaners" with scenarios {
  play(() => {
    ann = joined("ann")
    expect ann.send(Server.loaners.list()) fails e and e.kind is :forbidden
    expect add_loaner(ann, "Mule", kilos: 100) fails e and e.kind is :forbidden
  })
}

test "a loaner's picture has a child in each seat, and its freight" with scenarios, test_tabs {
  play(() => {
    mads = signed_in("admin")
    _ = add_loaner(mads, "Bus", seats: 3, kilos: 20)
    tab = mads.open_tab("/loaners")
    expect tab.count(css(".child")) == 3 and tab.texts(css(".bike-picture text")) == ["20 kg"]
  })
}

test "the offers follow as loaners are edited, parked and removed" with scenarios, test_tabs {
  play(() => {
    mads = signed_in("admin")
    _ = (add_loaner(mads, "Trike", seats: 2), add_loaner(mads, "Bus", seats: 4))
    _ = book_in(mads, "Ann", carrying(seats: 2))
    tab = mads.open_tab("/loaners")
    expect tab.texts(css(".status")) == ["Held for Ann", "Free"]

    tab.click("Edit: Trike")
    tab.type("Child seats", "1")
    tab.click("Save")
    expect tab.texts(css(".status")) == ["Free", "Held for Ann"]
    tab.click("Take out of service: Bus")
    expect tab.texts(css(".status")) == ["Free", "Out of service"]
    tab.click("Put in service: Bus")
    tab.click("Take out of service: Trike")
    tab.click("Remove: Trike")
    tab.click("Remove it")
    expect tab.texts(css(".status")) == ["Held for Ann"]
  })
}

test "a loaner that's out can't be shrunk below its load, parked, freed or removed" with scenarios {
  play(() => {
    mads = signed_in("admin")
    (trike, job_id) =
      (add_loaner(mads, "Trike", seats: 2), book_in(mads, "Ann", carrying(seats: 2)))
    mads.send(Server.lending.lend(trike, job_id))
    bike = copy mads.send(Server.loaners.list())[0].bike
    shrinking = Edit.of(bike, Bike { ..bike, capacity: Load { seats: 1 } })
    expect mads.send(Server.loaners.change(trike, shrinking)) fails e
      and e.message == "Ann is using it for 2 child seats. Take it back first."
    expect mads.send(Server.loaners.take_out_of_service(trike)) fails e
      and e.message == "Trike has to come back first."
    expect mads.send(Server.loaners.remove(trike)) fails e
      and e.message == "Take Trike out of service first."
    mads.send(Server.loaners.put_in_service(trike))
    expect mads.send(Server.loaners.list())[0].whereabouts == :lent(job_id)
  })
}
