// Mechanics start a repair, which puts it on their stand, and put it down again.
import calls { Seen }
import server/backend { Staff, Tx, User }
import server/members { Members }
import ./access
import ./account
import ./job { Estimate, Job, Minutes }
import ./roles { Role }
import ./rules
import ./stage_checks { check_unfinished }
import ./stand { Stand }
import ./state { State }
import ./terms

export mutation start(staff: Staff, edit db: State, edit tx: Tx, id: Text) {
  // So of two mechanics who start one repair, the second is refused.
  spec is_free = (old db).stands.row(id) is none
    and every other: Text { (old db).stands.row(other)?.mechanic_id != (old tx).user_id }
  claim if User.of_staff(staff).role > Role.customer.rank() {
    succeeds == (is_free and terms.can_be_worked_on(old db, id))
  }

  // It's now on their stand, and its turn comes after those that were started before.
  claim if succeeds {
    db.stands.row(id) is some(stand)
      and stand.mechanic_id == (old tx).user_id
      and every other: Text {
        if (old db).stands.row(other) is some(earlier) { earlier.turn < stand.turn }
      }
  }

  claim db.stands.differs_only_at(old db.stands, id) and terms.has_same_line(old db, db)

  user = User.of_staff(staff)
  job = access.job(db, user, id)
  check_unfinished(job)
  if job.status() is :requested { fail calls.invalid("That repair needs an estimate first.") }
  if job.status() is :awaiting_parts { fail calls.invalid("That repair is waiting for parts.") }
  if db.stands.get(id) is some(stand) {
    if stand.mechanic_id == tx.user_id {
      fail calls.invalid("That repair is already on your stand.")
    }

    fail calls.invalid("{account.name_of(db, stand.mechanic_id)} has that repair on their stand.")
  }

  if db.stands.find(it => it.mechanic, tx.user_id) is some((other_id, _)) {
    other = access.job(db, user, other_id)
    fail calls.invalid(
      "{other.customer_name}'s {other.request.bike} is on your stand. Finish it or put it down first."
    )
  }

  last_turn = db.stands.all().values().map(it => it.turn).max() else 0
  db.stands.insert(id, Stand { mechanic_id: tx.user_id, since: tx.now, turn: last_turn + 1 })
}

// A repair, and whose stand a mechanic's screen showed it on.
pub data Placement { id: Text, mechanic_id: Text }

export mutation put_down(staff: Staff, edit db: State, seen: Seen<Placement>, minutes: Minutes) {
  spec job_id = seen.value.id
  spec is_as_shown = (old db).stands.row(job_id)?.mechanic_id == seen.value.mechanic_id
  claim if succeeds {
    is_as_shown
      and db.stands.row(job_id) is none
      and terms.saved_job(db, job_id)?.estimate?.minutes == minutes
  }

  claim db.stands.differs_only_at(old db.stands, job_id) and terms.has_same_line(old db, db)

  id = seen.value.id
  job = access.job(db, User.of_staff(staff), id)
  check_unfinished(job)
  (some(stand), some(estimate)) =
    (db.stands.get(id), job.estimate) else fail calls.invalid("That repair isn't on a stand.")
  seen.check_unchanged(
    Placement { id, mechanic_id: stand.mechanic_id },
    message: "That repair is now on {account.name_of(db, stand.mechanic_id)}'s stand.",
  )

  db.stands.remove(id)
  db.put_job(id, Job { ..job, estimate: Estimate { ..estimate, minutes } })
}

// Empties each stand whose repair can't be worked on, or whose mechanic no longer is one. The store
// runs this at the end of every change, so no mutation has to remember it.
pub fn clear_unusable(edit db: State, people: Members) {
  claim every id: Text { db.stands.row(id) == usable_stand(old db, people, id) }

  ids = db.stands.all().keys()
  for done, id in ids {
    invariant every other: Text {
      db.stands.row(other)
        == if ids[..done].has(other) {
          usable_stand(old db, people, other)
        } else {
          (old db).stands.row(other)
        }
    }

    if db.stands.get(id) is some(stand) and not rules.may_be_on_stand(db, people, id, stand) {
      db.stands.remove(id)
    }
  }
}

spec fn usable_stand(db: State, people: Members, id: Text) -> Stand? {
  stand = try db.stands.row(id)
  is_usable = terms.can_be_worked_on(db, id) and terms.is_active_mechanic(people, stand.mechanic_id)
  if is_usable { stand } else { none }
}
