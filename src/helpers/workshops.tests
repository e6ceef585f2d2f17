// Workshops for a scene to start from.
import server/scenarios { TestClient, wait }
import ../job { Estimate, Minutes, Request }
import ../lending
import ./accounts { invited, signed_in }
import ./calendar { begin_at, january, thursday, tuesday }
import ./customers { carrying, customer }
import ./mechanics { add_loaner, book_in, mark_finished, promise, set_estimate }

// `id` is their repair's.
pub data Customer { client: TestClient, id: Text }

pub data Monday {
  mads: TestClient,
  mads_id: Text,
  nina: TestClient,
  ann: Customer,
  bo: Customer,
  cy: Customer,
  di: Customer,
}

// It's Monday 11 January at 10:00. Ann rides Trike, Bo rides Van, Cy waits and Di wants no loaner.
pub fn monday_morning() -> Monday {
  begin_at(january("11T10:00"))
  ((mads, mads_id), (nina, _)) = (invited("mads", :mechanic), invited("nina", :mechanic))
  ann = estimated(mads, "ann", carrying(seats: 2), 120)
  mads.send(Server.lending.lend(add_loaner(mads, "Trike", seats: 2), ann.id))
  bo = estimated(mads, "bo", carrying(seats: 3), 90)
  mads.send(Server.lending.lend(add_loaner(mads, "Van", seats: 3), bo.id))
  cy = estimated(mads, "cy", carrying(seats: 2), 240)
  di = estimated(mads, "di", Request { ..carrying(), wants_loaner: false }, 50)
  Monday { mads, mads_id, nina, ann, bo, cy, di }
}

fn estimated(mechanic: TestClient, name: Str, request: Request, minutes: Minutes) -> Customer {
  (client, id) = customer(name, request)
  set_estimate(mechanic, id, Estimate { minutes })
  Customer { client, id }
}

// Ann and Cy are promised Tuesday, and Bo Thursday, and that mail has gone out.
pub fn promised_week() -> Monday {
  week = monday_morning()
  for id in [week.ann.id, week.cy.id] { promise(week.mads, id, tuesday) }
  promise(week.mads, week.bo.id, thursday)
  wait(30s)
  week
}

// Five people are on loaners. Of the five who are stranded, only Jo fits the one that's in.
pub fn busy_workshop() -> TestClient {
  mads = signed_in("admin")
  _ = add_rider(mads, "Ann", "Trike", carrying(seats: 2), 120)
  _ = add_rider(mads, "Bo", "Van", carrying(seats: 3), 90)
  mark_finished(mads, add_rider(mads, "Cy", "Mule", carrying(kilos: 100), 30))
  _ = add_rider(mads, "Di", "Ox", carrying(kilos: 120), 60)
  blocked = add_rider(mads, "Ed", "Bus", carrying(seats: 4), 15)
  set_estimate(mads, blocked, Estimate { minutes: 15, awaits_parts: true })

  _ = book_in(mads, "Flo", carrying(seats: 4), minutes: 240)
  _ = book_in(mads, "Gus", carrying(seats: 2))
  _ = book_in(mads, "Hal", carrying(kilos: 80), minutes: 180)
  _ = book_in(mads, "Ida", carrying(seats: 1, kilos: 30))
  _ = book_in(mads, "Jo", carrying(kilos: 10), minutes: 50)
  _ = (add_loaner(mads, "Pony", kilos: 20), add_loaner(mads, "Mini", seats: 1))
  mads
}

// Books a repair, and lends its owner a new loaner that's just large enough.
pub fn add_rider(
  mads: TestClient,
  name: Str,
  loaner: Str,
  request: Request,
  minutes: Minutes,
) -> Text {
  id = book_in(mads, name, request, minutes: minutes)
  loaner_id = add_loaner(mads, loaner, seats: request.need.seats, kilos: request.need.kilos)
  mads.send(Server.lending.lend(loaner_id, id))
  id
}
