// Keeps the offers up to date. The store runs `update` at the end of every change, so no mutation
// has to remember it.
import ../share/load { Load }
import ./loaner { Loaner }
import ./matching
import ./state { State }

pub fn update(before: State, edit db: State) {
  withdraw_outdated(before, edit db)
  offer_free_loaners(edit db)
}

// An offer stands while the need and the capacity that it was made for do. If offers were worked
// out afresh, a bike could be taken from someone who is on their way to fetch it.
fn withdraw_outdated(before: State, edit db: State) {
  for id in db.loaners.all().keys() {
    loaner = db.loaners.get(id) else continue
    :offered(job_id) = loaner.whereabouts else continue
    still_stands = db.need_of(job_id) == before.need_of(job_id)
      and before.loaners.get(id)?.bike.capacity == loaner.bike.capacity
    if not still_stands { db.loaners.put(id, Loaner { ..loaner, whereabouts: :free }) }
  }
}

fn offer_free_loaners(edit db: State) {
  line = waiting_line(db)
  free = db.loaners.all().to_list().filter(((_, loaner)) => loaner.whereabouts is :free)
  chosen = matching.choose_loaners(line.map(it => it.1), free.map(it => it.1.bike.capacity))
  for place, choice in chosen {
    (id, loaner) = free[choice else continue]
    db.loaners.put(id, Loaner { ..loaner, whereabouts: :offered(line[place].0) })
  }
}

// Gives the job's id and the need of each customer who has no loaner or offer, in order.
fn waiting_line(db: State) -> List<(Text, Load)> {
  var line = List<(Text, Load)>()
  for id in db.open_job_ids() {
    if db.need_of(id) is some(need) and db.loaner_of(id) is none { line.push((id, need)) }
  }

  line
}
