// Keeps the offers up to date. The store runs `update` at the end of every change, so no mutation
// has to remember it.
import ../share/load { Load }
import ./fairness
import ./loaner { Loaner }
import ./matching
import ./rules
import ./state { State }
import ./terms

pub fn update(before: State, edit db: State) {
  claim identical(db.jobs, old db.jobs)

  // Each loaner fits whoever it's for, or was left as it was and isn't an outdated offer.
  claim every id: Text {
    if db.loaners.row(id) is some(loaner) {
      rules.fits(db, loaner)
        or ((old db).loaners.row(id) == loaner and still_stands(before, db, id, loaner))
    }
  }

  // It only moves bikes between free and held, and leaves an offer that still applies.
  claim every id: Text {
    db.loaners.row(id) == (old db).loaners.row(id)
      or (db.loaners.row(id) is some(loaner)
        and (old db).loaners.row(id) is some(was)
        and loaner.bike == was.bike
        and loaner.whereabouts is :free | :offered(_)
        and (was.whereabouts is :free
          or (was.whereabouts is :offered(job_id)
            and not fairness.has_same_terms(before, old db, id, job_id))))
  }

  claim fairness.nobody_waits_for_a_free_bike(db)

  // state.stet proves that every change does leave the offers to this function.
  claim if fairness.makes_no_offers(before, old db) { fairness.new_offers_are_fair(before, db) }

  withdraw_outdated(before, edit db)
  offer_free_loaners(edit db)
}

// An offer stands while the need and the capacity that it was made for do. If offers were worked
// out afresh, a bike could be taken from someone who is on their way to fetch it.
fn still_stands(before: State, db: State, id: Str, loaner: Loaner) -> Bool {
  :offered(job_id) = loaner.whereabouts else return true
  db.need_of(job_id) == before.need_of(job_id)
    and before.loaners.get(id)?.bike.capacity == loaner.bike.capacity
}

fn withdraw_outdated(before: State, edit db: State) {
  claim identical(db.jobs, old db.jobs)
  claim every id: Text { db.loaners.row(id) == after_withdrawal(before, old db, id) }

  ids = db.loaners.all().keys()
  for done, id in ids {
    invariant every other: Text {
      db.loaners.row(other)
        == if ids[..done].has(other) {
          after_withdrawal(before, old db, other)
        } else {
          (old db).loaners.row(other)
        }
    }

    if db.loaners.get(id) is some(loaner) and not still_stands(before, db, id, loaner) {
      db.loaners.put(id, Loaner { ..loaner, whereabouts: :free })
    }
  }
}

spec fn after_withdrawal(before: State, db: State, id: Text) -> Loaner? {
  loaner = try db.loaners.row(id)
  if still_stands(before, db, id, loaner) {
    loaner
  } else {
    Loaner { ..loaner, whereabouts: :free }
  }
}

fn offer_free_loaners(edit db: State) {
  claim only_adds_offers(old db, db)
  claim fairness.nobody_waits_for_a_free_bike(db)
  claim every id: Text {
    if terms.place_of(old db, id) == :free and terms.place_of(db, id) is some(:offered(job_id)) {
      terms.is_waiting(old db, job_id)
        and terms.is_their_only_loaner(db, id, job_id)
        and fairness.is_their_turn(db, id, job_id)
        and every other: Text {
          if terms.place_of(old db, other) == :free and fairness.is_better(db, other, id, job_id) {
            terms.place_of(db, other) is some(:offered(ahead))
              and terms.may_be_ahead(db, ahead, job_id)
          }
        }
    }
  }

  line = waiting_line(db)
  free = free_loaners(db)
  chosen = matching.choose_loaners(line.map(it => it.1), free.map(it => it.1.bike.capacity))
  for place, choice in chosen {
    invariant only_adds_offers(old db, db)
    invariant every i in 0..place {
      if chosen[i] is some(bike) { terms.place_of(db, free[bike].0) == :offered(line[i].0) }
    }

    invariant every other: Text {
      db.loaners.row(other) == (old db).loaners.row(other)
        or any i in 0..place { chosen[i] is some(bike) and free[bike].0 == other }
    }

    (id, loaner) = free[choice else continue]
    db.loaners.put(id, Loaner { ..loaner, whereabouts: :offered(line[place].0) })
  }
}

// Each loaner is as it was, or was free and is now held for someone whose load it carries.
spec fn only_adds_offers(before: State, after: State) -> Bool {
  identical(after.jobs, before.jobs) and every id: Text {
    after.loaners.row(id) == before.loaners.row(id)
      or (after.loaners.row(id) is some(Loaner { bike, whereabouts: :offered(job_id) })
        and before.loaners.row(id) == Loaner { bike, whereabouts: :free }
        and before.need_of(job_id) is some(need)
        and bike.capacity.carries(need))
  }
}

pub fn free_loaners(db: State) -> List<(Text, Loaner)> {
  claim every (id, loaner) in result {
    db.loaners.row(id) == loaner and loaner.whereabouts is :free
  }

  claim every id: Text {
    if terms.place_of(db, id) == :free { result.any(it => it.0 == id) }
  }

  claim every i in 0..result.size {
    every earlier in 0..i { result[earlier].0 < result[i].0 }
  }

  db.loaners.all().to_list().filter(((_, loaner)) => loaner.whereabouts is :free)
}

// Gives the job's id and the need of each customer who has no loaner or offer, in order.
pub fn waiting_line(db: State) -> List<(Text, Load)> {
  claim every (id, need) in result { terms.need(db, id) == need and terms.is_waiting(db, id) }
  claim every id: Text {
    if terms.is_waiting(db, id) { result.any(it => it.0 == id) }
  }

  claim every i in 0..result.size {
    every earlier in 0..i { terms.may_be_ahead(db, result[earlier].0, result[i].0) }
  }

  var line = List<(Text, Load)>()
  ids = db.open_job_ids()
  for done, id in ids {
    invariant every (ahead, _) in line {
      every i in done..ids.size { terms.may_be_ahead(db, ahead, ids[i]) }
    }

    if db.need_of(id) is some(need) and db.loaner_of(id) is none { line.push((id, need)) }
  }

  line
}
