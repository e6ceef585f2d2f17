// What a mechanic does. Each of these goes by what a fresh screen would show.
import calls { Edit, Seen }
import test_tabs { BrowserTab, css }
import time { Date }
import server/scenarios { TestClient }
import ../../share/load { Kilos, Load, Seats }
import ../desk { Step }
import ../job { Estimate, Minutes, Request }
import ../loaner { Bike }
import ../loaners
import ../promises { Promise }
import ../repairs { Repair, Ticket }
import ../rescheduling { Batch }
import ../stands { Placement }

// ## Loaners and repairs

// Returns the new loaner's id.
pub fn add_loaner(mechanic: TestClient, name: Str, seats: Seats = 0, kilos: Kilos = 0) -> Text {
  mechanic.send(Server.loaners.add(Bike { name, model: "", capacity: Load { seats, kilos } }))
}

// Books a repair for someone who has walked in, and returns its id.
pub fn book_in(
  mechanic: TestClient,
  name: Str,
  request: Request,
  minutes: Minutes? = none,
) -> Text {
  id = mechanic.send(Server.repairs.book(name, request))
  if minutes is some(length) { set_estimate(mechanic, id, Estimate { minutes: length }) }
  id
}

pub fn repair(mechanic: TestClient, id: Str) -> Repair { mechanic.send(Server.repairs.one(id)) }

pub fn ticket(mechanic: TestClient, id: Str) -> Seen<Ticket> {
  Seen.of(repair(mechanic, id).ticket)
}

pub fn set_estimate(mechanic: TestClient, id: Str, new: Estimate) {
  _ = mechanic.send(Server.repairs.estimate(id, Edit.of(repair(mechanic, id).estimate, some(new))))
}

pub fn mark_finished(mechanic: TestClient, id: Str) {
  mechanic.send(Server.repairs.finish(ticket(mechanic, id)))
}

pub fn mark_collected(mechanic: TestClient, id: Str) {
  mechanic.send(Server.repairs.hand_back(ticket(mechanic, id)))
}

// ## Stands

pub fn start_on(mechanic: TestClient, id: Str) { mechanic.send(Server.stands.start(id)) }

pub fn placement(mechanic: TestClient, id: Str) -> Seen<Placement> {
  stand = repair(mechanic, id).stand else panic("it isn't on a stand")
  Seen.of(Placement { id, mechanic_id: stand.mechanic_id })
}

pub fn set_down(mechanic: TestClient, id: Str, minutes: Minutes) {
  mechanic.send(Server.stands.put_down(placement(mechanic, id), minutes))
}

// ## Promises

pub const bad_day = "Choose a weekday, from today to 90 days on."

pub fn shown_promise(mechanic: TestClient, id: Str) -> Seen<Promise> {
  Seen.of(Promise { id, day: repair(mechanic, id).promised })
}

pub fn promise(mechanic: TestClient, id: Str, day: Date?) {
  mechanic.send(Server.promises.set(shown_promise(mechanic, id), day))
}

pub fn shown_batch(mechanic: TestClient, day: Date) -> Seen<Batch> {
  shown = mechanic.send(Server.rescheduling.list()).filter(it => it.day == day)
  Seen.of(Batch { day, ids: shown.map(it => it.id) })
}

pub fn reschedule(mechanic: TestClient, day: Date, new_day: Date) {
  mechanic.send(Server.rescheduling.move_day(shown_batch(mechanic, day), new_day))
}

// ## The desk

// Gives its owner, and whoever would get their loaner, as in "ann:cy".
pub fn summary(step: Step) -> Text {
  "{step.repair.customer_name}:{step.helps?.customer_name else ""}"
}

// Gives the started repairs and then the ranking, as in "ann:cy | di: bo:".
pub fn plan_of(mechanic: TestClient) -> Text {
  desk = mechanic.send(Server.desk.overview())
  "{desk.started.map(summary).join(" ")} | {desk.ranked.map(summary).join(" ")}"
}

// ## The dialog that moves a day

pub fn choose_days(tab: BrowserTab, day: Date, new_day: Date) {
  tab.type("Old day", "{day}")
  tab.type("New day", "{new_day}")
}

// Gives whose repairs would move, their sum, and the other work.
pub fn move_preview(tab: BrowserTab) -> List<Text> {
  tab.texts(css(".moving span")) + tab.texts(css(".moving p, .work-by"))
}
