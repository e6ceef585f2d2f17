// Each mechanic's list of the walk-ins whose day they've moved. Those get no mail, so they have to
// be called. A move saves its walk-ins along with their days, so a lost reply can't lose them.
import server/backend { Now, Staff, Tx, User }
import ./access
import ./promised_day
import ./repairs { Repair }
import ./state { State, walk_in }

pub data Listed { repair: Repair, first_move: Text, last_move: Text }

// Whoever was listed first comes first. A repair that's canceled or collected is left out.
export query mine(staff: Staff, db: State, now: Now) -> List<Listed> {
  (user, today) = (User.of_staff(staff), promised_day.today(now))
  var listed = List<Listed>()
  for id in db.open_job_ids() {
    listing = db.to_call.get((staff.id, id)) else continue
    repair = repairs.describe(db, id, access.job(db, user, id), today)
    listed.push(Listed { repair, first_move: listing.first_move, last_move: listing.last_move })
  }

  listed.sorted_by(it => it.first_move[..])
}

// A repair that a mechanic's screen listed, and the move that it was listed for.
pub data Shown { id: Text, last_move: Text }

// Someone who has been moved again since they were shown stays, since they have another day to
// hear of.
export mutation close(staff: Staff, edit db: State, shown: List<Shown>) {
  for it in shown {
    if db.to_call.get((staff.id, it.id))?.last_move == it.last_move {
      db.remove_call(staff.id, it.id)
    }
  }
}

// An earlier release kept the list in the mechanic's browser, so the page hands that over.
export mutation take_over(staff: Staff, edit db: State, edit tx: Tx, ids: List<Text>) {
  for id in ids {
    if db.jobs.get(id)?.owner == walk_in { db.add_call(staff.id, id, tx.new_id()) }
  }
}
