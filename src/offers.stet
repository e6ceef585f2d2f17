// Keeps the offers up to date. The store runs `update` at the end of every change, so no mutation
// has to remember it.
import ../share/load { Load }
import ./loaner { Loaner }
import ./matching
import ./rules
import ./state { State }

pub fn update(before: State, edit db: State) {
  claim identical(db.jobs, old db.jobs)

  // Each loaner fits whoever it's for, or was left as it was and isn't an outdated offer.
  claim every id: Text {
    if db.loaners.row(id) is some(loaner) {
      rules.fits(db, loaner)
        or ((old db).loaners.row(id) == loaner and still_stands(before, db, id, loaner))
    }
  }

  withdraw_outdated(before, edit db)
  offer_free_loaners(edit db)
}

// An offer stands while the need and the capacity that it was made for do. If offers were worked
// out afresh, a bike could be taken from someone who is on their way to fetch it.
fn still_stands(before: State, db: State, id: Str, loaner: Loaner) -> Bool {
  :offered(job_id) = loaner.whereabouts else return true
  db.need_of(job_id) == before.need_of(job_id)
    and before.loaners.get(id)?.bike.capacity == loaner.bike.capacity
}

fn withdraw_outdated(before: State, edit db: State) {
  claim identical(db.jobs, old db.jobs)
  claim every id: Text { db.loaners.row(id) == after_withdrawal(before, old db, id) }

  ids = db.loaners.all().keys()
  for done, id in ids {
    invariant identical(db.jobs, old db.jobs)
    invariant every other: Text {
      db.loaners.row(other)
        == if ids[..done].has(other) {
          after_withdrawal(before, old db, other)
        } else {
          (old db).loaners.row(other)
        }
    }

    if db.loaners.get(id) is some(loaner) and not still_stands(before, db, id, loaner) {
      db.loaners.put(id, Loaner { ..loaner, whereabouts: :free })
    }
  }
}

spec fn after_withdrawal(before: State, db: State, id: Text) -> Loaner? {
  loaner = try db.loaners.row(id)
  if still_stands(before, db, id, loaner) {
    loaner
  } else {
    Loaner { ..loaner, whereabouts: :free }
  }
}

fn offer_free_loaners(edit db: State) {
  claim only_adds_offers(old db, db)

  line = waiting_line(db)
  free = free_loaners(db)
  chosen = matching.choose_loaners(line.map(it => it.1), free.map(it => it.1.bike.capacity))
  for place, choice in chosen {
    invariant only_adds_offers(old db, db)

    (id, loaner) = free[choice else continue]
    db.loaners.put(id, Loaner { ..loaner, whereabouts: :offered(line[place].0) })
  }
}

// Each loaner is as it was, or was free and is now held for someone whose load it carries.
spec fn only_adds_offers(before: State, after: State) -> Bool {
  identical(after.jobs, before.jobs) and every id: Text {
    after.loaners.row(id) == before.loaners.row(id)
      or (after.loaners.row(id) is some(Loaner { bike, whereabouts: :offered(job_id) })
        and before.loaners.row(id) == Loaner { bike, whereabouts: :free }
        and before.need_of(job_id) is some(need)
        and bike.capacity.carries(need))
  }
}

fn free_loaners(db: State) -> List<(Text, Loaner)> {
  claim every (id, loaner) in result {
    db.loaners.row(id) == loaner and loaner.whereabouts is :free
  }

  db.loaners.all().to_list().filter(((_, loaner)) => loaner.whereabouts is :free)
}

// Gives the job's id and the need of each customer who has no loaner or offer, in order.
fn waiting_line(db: State) -> List<(Text, Load)> {
  claim every (id, need) in result { db.need_of(id) == need }

  var line = List<(Text, Load)>()
  for id in db.open_job_ids() {
    if db.need_of(id) is some(need) and db.loaner_of(id) is none { line.push((id, need)) }
  }

  line
}
