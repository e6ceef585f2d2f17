// Follows README.md's example, click for click. If this has to change, so does that.
import test_tabs { BrowserTab, css, open_tab }
import server/scenarios
import ./helpers/accounts { sign_in_by_form }
import ./main { play }

fn book_and_estimate(tab: BrowserTab, name: Str, bike: Str, load: (Str, Str), length: Str) {
  tab.click("Desk")
  tab.click("Book a repair")
  tab.type("Customer's name", name)
  tab.type("Bike", bike)
  tab.type("What's wrong?", "Brakes")
  tab.type(load.0, load.1)
  tab.click("Book it")
  tab.click("Estimate: {name}")
  tab.click(length)
  tab.click("Save")
}

test "README.md's example gives the desk that it describes" with scenarios, test_tabs {
  play(() => {
    tab = open_tab("/")
    sign_in_by_form(tab, "admin", "a-password")
    tab.click("Loaners")
    tab.click("Add a loaner")
    tab.type("Name", "Trike")
    tab.type("Child seats", "2")
    tab.click("Add")

    book_and_estimate(tab, "Ann", "Nihola", ("Child seats", "2"), "1 h 30 min")
    book_and_estimate(tab, "Bo", "Christiania", ("Child seats", "2"), "4 h")
    book_and_estimate(tab, "Cy", "Bullitt", ("Freight in kg", "60"), "1 h")
    tab.click("Desk")
    expect tab.texts(css(".stranded .outlook"))[0] == "Trike is held for them"
    tab.click("Lend Trike to Ann")

    expect tab.texts(css(".first .eyebrow, .first a, .later a"))
      == ["Start this next", "Ann's Nihola", "Cy's Bullitt", "Bo's Christiania"]
    expect tab.texts(css(".reckoning"))
      == ["2 people in 1 h 30 min", "1 person in 1 h", "1 person in 4 h"]
    expect tab.texts(css(".rate")) == ["1.33", "1.00", "0.25"]
    expect tab.texts(css(".rider p"))
      == ["Ann gets their own bike back", "Bo gets Trike, for 2 child seats"]
  })
}
