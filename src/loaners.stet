// The mechanics look after the workshop's spare bikes.
import calls
import unicode
import server/backend { Staff, Tx }
import ./loaner { Bike, Loaner }
import ./state { State }

pub data ListedLoaner { key id: Text, bike: Bike }

// Gives the smallest first.
export query list(_: Staff, db: State) -> List<ListedLoaner> {
  listed = db.loaners.all().map(row => ListedLoaner { id: row.key(), bike: row.value().bike })
  listed.sorted_by(it => it.bike.capacity.bulk())
}

export mutation add(_: Staff, edit db: State, edit tx: Tx, bike: Bike) -> Text {
  id = tx.new_id()
  check_bike(db, id, bike)
  db.loaners.insert(id, Loaner { bike })
  id
}

pub fn find_loaner(db: State, id: Str) -> Loaner {
  db.loaners.get(id) else fail calls.not_found("That loaner has been removed.")
}

fn check_bike(db: State, id: Str, bike: Bike) {
  if bike.capacity.is_empty() {
    fail calls.invalid("Say how many seats or kilos it carries.")
  }

  // Mechanics tell the bikes apart by name.
  name = unicode.name_key(bike.name)
  for row in db.loaners.all() {
    if row.key() != id and unicode.name_key(row.value().bike.name) == name {
      fail calls.invalid("Another loaner has that name.", field: "name")
    }
  }
}
