// Each mechanic's list of the walk-ins whose day they've moved. Those get no mail, so they have to
// be called. A move saves its walk-ins along with their days, so a lost reply can't lose them.
import server/backend { Now, Staff, Tx, User }
import ./access
import ./promised_day
import ./repairs { Repair }
import ./state { SavedCall, State }
import ./terms

// A `SavedCall` as the page is sent it, with the repair as it stands now.
pub data CallToMake { repair: Repair, first_move: Text, last_move: Text }

// Whoever was listed first comes first. A repair that's canceled or collected is left out.
export query mine(staff: Staff, db: State, now: Now) -> List<CallToMake> {
  // It has just the open repairs that are on their own list, with their saved numbers and days.
  claim if succeeds { result.all(it => is_as_saved(db, staff.id, it)) }
  claim if succeeds {
    every id: Text {
      if terms.is_open(db, id) and db.to_call.row((staff.id, id)) is not none {
        result.any(it => it.repair.id == id)
      }
    }
  }

  (user, today) = (User.of_staff(staff), promised_day.today(now))
  var to_make = List<CallToMake>()
  for id in db.open_job_ids() {
    saved = db.to_call.get((staff.id, id)) else continue
    repair = repairs.describe(db, id, access.job(db, user, id), today)
    to_make.push(CallToMake { repair, first_move: saved.first_move, last_move: saved.last_move })
  }

  to_make.sorted_by(it => it.first_move[..])
}

spec fn is_as_saved(db: State, mechanic_id: Text, call: CallToMake) -> Bool {
  id = call.repair.id
  terms.is_open(db, id)
    and db.to_call.row((mechanic_id, id))?.last_move == call.last_move
    and terms.saved_job(db, id)?.request == call.repair.request
    and db.promises.row(id) == call.repair.promised
}

// What the page sends back to close a `CallToMake`: the repair that the mechanic's screen showed,
// and the move that it was listed for.
pub data ShownCall { id: Text, last_move: Text }

// Someone who has been moved again since they were shown stays, since they have another day to
// hear of.
export mutation close(staff: Staff, edit db: State, shown: List<ShownCall>) {
  claim every key: (Text, Text) { db.to_call.row(key) == left_by(old db, staff.id, shown, key) }

  for it in shown {
    if db.to_call.get((staff.id, it.id))?.last_move == it.last_move {
      db.remove_call(staff.id, it.id)
    }
  }
}

// Closing takes away just what their own screen showed.
spec fn left_by(db: State, mechanic_id: Text, shown: [ShownCall], key: (Text, Text)) -> SavedCall? {
  saved = try db.to_call.row(key)
  was_shown = shown.any(it => it.id == key.1 and it.last_move == saved.last_move)
  if key.0 == mechanic_id and was_shown { none } else { saved }
}

// An earlier release kept the list in the mechanic's browser, so the page hands that over.
export mutation take_over(staff: Staff, edit db: State, edit tx: Tx, ids: List<Text>) {
  for id in ids {
    if db.is_walk_in(id) { db.add_call(staff.id, id, tx.new_id()) }
  }
}
