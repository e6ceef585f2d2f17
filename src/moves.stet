// Moves a hold to a free bike, where that lets someone who is waiting have the first one. The store
// runs `make_room` after each change's offers.
part proofs/moves

import ./fairness
import ./loaner { Bike, Loaner }
import ./offers
import ./state { State }
import ./terms { is_waiting, place_of, would_fit }

// The holder could swap the bike that's held for them for the spare one.
data HoldMove { holder: Text, held_id: Text, held: Bike, spare_id: Text, spare: Bike }

// One pass is enough, since nobody in line fits a free bike, and a move never frees one.
pub fn make_room(edit db: State) {
  proved require fairness.nobody_waits_for_a_free_bike(db)
  claim only_moves_holds(old db, db) and are_fair(old db, db)
  claim fairness.nobody_waits_for_a_free_bike(db) and fairness.nobody_waits_for_a_movable_hold(db)

  var moves = possible_moves(db)
  if moves.is_empty() { return }
  line = offers.waiting_line(db)
  for done, (job_id, need) in line {
    invariant only_moves_holds(old db, db) and are_the_moves(db, moves)
    invariant narrows(old db, db)
    invariant are_fair(old db, db)
    invariant every i in done..line.size { is_waiting(db, line[i].0) }
    invariant every i in 0..done { is_past_help(db, line[i].0) }

    helpful = moves.filter(it => it.held.capacity.carries(need))
    move = copy (helpful.min_by(it => it.held.capacity.bulk()) else continue)
    prove every earlier: Text {
      if terms.asked_before(db, earlier, job_id) { is_past_help(db, earlier) }
    }

    prove is_the_best(db, move, job_id)
    spec before = db
    carry_out(edit db, move, job_id)
    proof stays_fair(old db, before, db, move, job_id)
    moves = possible_moves(db)
  }
}

fn carry_out(edit db: State, move: HoldMove, job_id: Str) {
  proved require is_possible(db, move) and is_waiting(db, job_id)
  proved require fairness.nobody_waits_for_a_free_bike(db)
  claim is_carried_out(old db, db, move, job_id) and narrows(old db, db)

  db.loaners.put(move.spare_id, Loaner { bike: move.spare, whereabouts: :offered(move.holder) })
  db.loaners.put(move.held_id, Loaner { bike: move.held, whereabouts: :offered(job_id) })
}

// Pairs each hold with the smallest free bike that fits its holder, if there is one.
fn possible_moves(db: State) -> List<HoldMove> {
  claim are_the_moves(db, result)

  free = offers.free_loaners(db)
  var moves = List<HoldMove>()
  fleet = db.loaners.all().to_list()
  for done, (held_id, held) in fleet {
    invariant moves.all(it => is_possible(db, it))
    invariant every (id, _) in fleet[..done] {
      if fairness.is_movable(db, id) { moves.any(it => it.held_id == id) }
    }

    holder = held.held_for() else continue
    need = db.need_of(holder) else continue
    fitting = free.filter(it => it.1.bike.capacity.carries(need))
    (spare_id, spare) = fitting.min_by(it => it.1.bike.capacity.bulk()) else continue
    moves.push(HoldMove { holder, held_id, held: held.bike, spare_id, spare: spare.bike })
  }

  moves
}

// Each loaner is as it was, or is one of the two in a move. A bike is only released to someone who
// was waiting, and couldn't have had the spare one.
spec fn only_moves_holds(before: State, after: State) -> Bool {
  identical(after.jobs, before.jobs) and every id: Text {
    after.loaners.row(id) == before.loaners.row(id)
      or (after.loaners.row(id)?.bike == before.loaners.row(id)?.bike
        and place_of(after, id) is some(:offered(job_id))
        and would_fit(before, id, job_id)
        and match place_of(before, id) {
          some(:free) => true
          some(:offered(holder)) => is_waiting(before, job_id) and any spare: Text {
            place_of(before, spare) == :free
              and place_of(after, spare) == :offered(holder)
              and not would_fit(before, spare, job_id)
          }
          else => false
        })
  }
}

spec fn are_fair(before: State, after: State) -> Bool {
  opaque

  every id: Text {
    if place_of(after, id) != place_of(before, id)
        and place_of(after, id) is some(:offered(job_id)) {
      is_fair(after, id, job_id, was_free: place_of(before, id) == :free)
    }
  }
}

// Nobody who asked earlier, and fits this bike, is left waiting. No smaller one that fits is left
// free, and someone who was waiting couldn't have had a smaller one by another move.
spec fn is_fair(db: State, id: Text, job_id: Text, was_free: Bool) -> Bool {
  opaque

  fairness.is_their_turn(db, id, job_id) and every other: Text {
    if fairness.is_better(db, other, id, job_id) {
      place_of(db, other) != :free and (was_free or not fairness.is_movable(db, other))
    }
  }
}
