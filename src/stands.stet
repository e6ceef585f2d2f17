// Mechanics start a repair, which puts it on their stand, and put it down again.
import calls { Seen }
import server/backend { Staff, Tx, User }
import server/members { Members }
import ./access
import ./account
import ./job { Estimate, Job, Minutes }
import ./requests { check_unfinished }
import ./rules
import ./stand { Stand }
import ./state { State }

export mutation start(staff: Staff, edit db: State, edit tx: Tx, id: Text) {
  user = User.of_staff(staff)
  job = access.job(db, user, id)
  check_unfinished(job)
  if job.status() is :requested { fail calls.invalid("That repair needs an estimate first.") }
  if job.status() is :awaiting_parts { fail calls.invalid("That repair is waiting for parts.") }
  if db.stands.get(id) is some(stand) {
    if stand.mechanic_id == tx.user_id {
      fail calls.invalid("That repair is already on your stand.")
    }

    fail calls.invalid("{account.name_of(db, stand.mechanic_id)} has that repair on their stand.")
  }

  if db.stands.find(it => it.mechanic, tx.user_id) is some((other_id, _)) {
    other = access.job(db, user, other_id)
    fail calls.invalid(
      "{other.customer_name}'s {other.request.bike} is on your stand. Finish it or put it down first."
    )
  }

  last_turn = db.stands.all().values().map(it => it.turn).max() else 0
  db.stands.insert(id, Stand { mechanic_id: tx.user_id, since: tx.now, turn: last_turn + 1 })
}

// A repair, and whose stand a mechanic's screen showed it on.
pub data Placement { id: Text, mechanic_id: Text }

export mutation put_down(staff: Staff, edit db: State, seen: Seen<Placement>, minutes: Minutes) {
  id = seen.value.id
  job = access.job(db, User.of_staff(staff), id)
  check_unfinished(job)
  (some(stand), some(estimate)) =
    (db.stands.get(id), job.estimate) else fail calls.invalid("That repair isn't on a stand.")
  seen.check_unchanged(
    Placement { id, mechanic_id: stand.mechanic_id },
    message: "That repair is now on {account.name_of(db, stand.mechanic_id)}'s stand.",
  )

  db.stands.remove(id)
  db.put_job(id, Job { ..job, estimate: Estimate { ..estimate, minutes } })
}

// Empties each stand whose repair can't be worked on, or whose mechanic no longer is one. The store
// runs this at the end of every change, so no mutation has to remember it.
pub fn clear_unusable(edit db: State, people: Members) {
  for id in db.stands.all().keys() {
    if db.stands.get(id) is some(stand) and not rules.may_be_on_stand(db, people, id, stand) {
      db.stands.remove(id)
    }
  }
}
