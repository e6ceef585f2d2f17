import server/scenarios { TestClient }
import ./account { signed_in }
import ./job { Estimate, Minutes, Request }
import ./lending
import ./loaners { add_loaner }
import ./main { play }
import ./repairs { book_in, mark_collected, mark_finished, set_estimate }
import ./requests { carrying }

// Books a repair, and lends its owner a new loaner that's just large enough.
fn add_rider(mads: TestClient, name: Str, loaner: Str, request: Request, minutes: Minutes) -> Text {
  id = book_in(mads, name, request, minutes: minutes)
  loaner_id = add_loaner(mads, loaner, seats: request.need.seats, kilos: request.need.kilos)
  mads.send(Server.lending.lend(loaner_id, id))
  id
}

// Five people are on loaners. Of the five who are stranded, only Jo fits the one that's in.
pub fn busy_workshop() -> TestClient {
  mads = signed_in("admin")
  _ = add_rider(mads, "Ann", "Trike", carrying(seats: 2), 120)
  _ = add_rider(mads, "Bo", "Van", carrying(seats: 3), 90)
  mark_finished(mads, add_rider(mads, "Cy", "Mule", carrying(kilos: 100), 30))
  _ = add_rider(mads, "Di", "Ox", carrying(kilos: 120), 60)
  blocked = add_rider(mads, "Ed", "Bus", carrying(seats: 4), 15)
  set_estimate(mads, blocked, Estimate { minutes: 15, awaits_parts: true })

  _ = book_in(mads, "Flo", carrying(seats: 4), minutes: 240)
  _ = book_in(mads, "Gus", carrying(seats: 2))
  _ = book_in(mads, "Hal", carrying(kilos: 80), minutes: 180)
  _ = book_in(mads, "Ida", carrying(seats: 1, kilos: 30))
  _ = book_in(mads, "Jo", carrying(kilos: 10), minutes: 50)
  _ = (add_loaner(mads, "Pony", kilos: 20), add_loaner(mads, "Mini", seats: 1))
  mads
}

fn summary(step: Step) -> Text {
  "{step.repair.customer_name}:{step.helps?.customer_name else ""}"
}

test "the desk ranks what can be worked on, and counts each waiting customer once" with scenarios {
  play(() => {
    desk = busy_workshop().send(Server.desk.overview())
    expect desk.ready.map(summary) == ["Cy:Hal"]
    expect desk.ranked.map(summary) == ["Bo:Gus", "Jo:", "Di:", "Ann:", "Hal:", "Flo:"]
    expect desk.unranked.map(it => copy it.customer_name) == ["Ed", "Gus", "Ida"]
  })
}

type FewSeats = Int where 0 <= it <= 2
type Crates = Int where 1 <= it <= 3
type HalfHours = Int where 1 <= it <= 4

test "finishing the top repair gives its loaner to the customer that the desk named" (
  bikes: [(FewSeats, Crates); 3],
  jobs: [(FewSeats, Crates, HalfHours); 7],
) with scenarios {
  set_time_limit(5m)
  play(() => {
    mads = signed_in("admin")
    for i, (seats, crates) in bikes {
      _ = add_loaner(mads, "{i}", seats: seats, kilos: crates * 20)
    }

    for i, (seats, crates, length) in jobs {
      _ = book_in(mads, "{i}", carrying(seats: seats, kilos: crates * 20), minutes: length * 30)
    }

    // The desk looks only one rider ahead for each loaner, so it's read again after each repair.
    for _ in jobs {
      step = copy mads.send(Server.desk.overview()).ranked[0]
      mark_finished(mads, step.repair.id)
      mark_collected(mads, step.repair.id)
      helped = step.helps else continue
      expect repairs.repair(mads, helped.id).loan.bike() == step.repair.loan.bike()
    }
  })
}
