// The mechanics look after the workshop's spare bikes.
import calls { Edit }
import unicode
import server/backend { Staff, Tx, User }
import ./access
import ./loaner { Bike, Loaner, Whereabouts }
import ./state { State }

// The customer that a loaner is held for or lent to.
pub data Rider { job_id: Text, name: Text }

pub data ListedLoaner { key id: Text, bike: Bike, whereabouts: Whereabouts, rider: Rider? }

// Gives the smallest first.
export query list(staff: Staff, db: State) -> List<ListedLoaner> {
  var fleet = List<ListedLoaner>()
  for (id, loaner) in db.loaners.all().to_list() {
    rider = loaner.job_id().map(job_id => Rider {
      job_id,
      name: access.job(db, User.of_staff(staff), job_id).customer_name,
    })

    fleet.push(ListedLoaner { id, bike: loaner.bike, whereabouts: loaner.whereabouts, rider })
  }

  fleet.sorted_by(it => it.bike.capacity.bulk())
}

export mutation add(_: Staff, edit db: State, edit tx: Tx, bike: Bike) -> Text {
  id = tx.new_id()
  check_bike(db, id, bike)
  db.loaners.insert(id, Loaner { bike })
  id
}

export mutation change(staff: Staff, edit db: State, id: Text, bike: Edit<Bike>) -> Bike {
  var loaner = find_loaner(db, id)
  loaner.bike = bike.over(loaner.bike)
  check_bike(db, id, loaner.bike)
  if loaner.whereabouts is :lent(job_id) {
    job = access.job(db, User.of_staff(staff), job_id)
    if not loaner.bike.capacity.carries(job.request.need) {
      load = job.request.need.in_words()
      fail calls.invalid("{job.customer_name} is using it for {load}. Take it back first.")
    }
  }

  db.loaners.put(id, loaner)
  loaner.bike
}

// Whoever it was held for goes back in line.
export mutation take_out_of_service(_: Staff, edit db: State, id: Text) {
  loaner = find_loaner(db, id)
  if loaner.whereabouts is :lent(_) {
    fail calls.invalid("{loaner.bike.name} has to come back first.")
  }

  db.loaners.put(id, Loaner { ..loaner, whereabouts: :out_of_service })
}

export mutation put_in_service(_: Staff, edit db: State, id: Text) {
  loaner = find_loaner(db, id)
  if loaner.whereabouts is :out_of_service {
    db.loaners.put(id, Loaner { ..loaner, whereabouts: :free })
  }
}

export mutation remove(_: Staff, edit db: State, id: Text) {
  loaner = find_loaner(db, id)
  if loaner.whereabouts is not :out_of_service {
    fail calls.invalid("Take {loaner.bike.name} out of service first.")
  }

  db.loaners.remove(id)
}

pub fn find_loaner(db: State, id: Str) -> Loaner {
  db.loaners.get(id) else fail calls.not_found("That loaner has been removed.")
}

fn check_bike(db: State, id: Str, bike: Bike) {
  if bike.capacity.is_empty() {
    fail calls.invalid("Say how many seats or kilos it carries.")
  }

  // Mechanics tell the bikes apart by name.
  name = unicode.name_key(bike.name)
  for row in db.loaners.all() {
    if row.key() != id and unicode.name_key(row.value().bike.name) == name {
      fail calls.invalid("Another loaner has that name.", field: "name")
    }
  }
}
