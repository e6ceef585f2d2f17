import test_tabs { css }
import server/scenarios { TestClient }
import ../share/load { Kilos, Load, Seats }
import ./account { joined, signed_in }
import ./main { play }

// Returns the new loaner's id.
pub fn add_loaner(mechanic: TestClient, name: Str, seats: Seats = 0, kilos: Kilos = 0) -> Text {
  mechanic.send(Server.loaners.add(Bike { name, model: "", capacity: Load { seats, kilos } }))
}

test "a mechanic adds a loaner, and the smallest is listed first" with scenarios, test_tabs {
  play(() => {
    mads = signed_in("admin")
    tab = mads.open_tab("/loaners")
    expect tab.has_text(css("main"), "There are no loaners yet.")
    _ = add_loaner(mads, "Mule", kilos: 100)
    tab.click("Add a loaner")
    tab.type("Name", "MULE")
    tab.click("Add")
    expect tab.is_visible("Say how many seats or kilos it carries.")
    tab.type("Child seats", "2")
    tab.click("Add")
    expect tab.is_visible("Another loaner has that name.")
    tab.type("Name", "Trike")
    tab.click("Add")
    expect tab.texts(css(".fleet h2")) == ["Trike", "Mule"]
    expect tab.texts(css(".capacity")) == ["Carries 2 child seats", "Carries 100 kg"]
  })
}

test "a customer can't see or add to the loaners" with scenarios {
  play(() => {
    ann = joined("ann")
    expect ann.send(Server.loaners.list()) fails e and e.kind is :forbidden
    expect add_loaner(ann, "Mule", kilos: 100) fails e and e.kind is :forbidden
  })
}
