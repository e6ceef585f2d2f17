// What a customer does, and what their page is sent.
import calls { Edit }
import server/scenarios { TestClient }
import ../../share/load { Kilos, Load, Seats }
import ../job { Request }
import ../requests { OwnJob }
import ./accounts { joined }

pub fn carrying(seats: Seats = 0, kilos: Kilos = 0) -> Request {
  Request { bike: "Bullitt", problem: "The brakes drag.", need: Load { seats, kilos } }
}

// Has someone join and ask for a repair. Returns them, and their job's id.
pub fn customer(name: Str, request: Request) -> (TestClient, Text) {
  client = joined(name)
  id = client.send(Server.requests.add(request))
  (client, id)
}

pub fn open_job(client: TestClient) -> OwnJob {
  client.send(Server.requests.mine()).open else panic("they have no open repair")
}

pub fn change_request(client: TestClient, request: Request) {
  own = open_job(client)
  _ = client.send(Server.requests.change(own.id, Edit.of(own.request, request)))
}

pub fn offer_to(client: TestClient) -> Text? {
  job = try client.send(Server.requests.mine()).open
  if job.loan is :offered(assigned) { assigned.bike.name } else { none }
}
