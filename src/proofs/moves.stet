// Shows that each move is fair, and that later ones leave it so.
part of moves

spec fn are_the_moves(db: State, moves: [HoldMove]) -> Bool {
  moves.all(it => is_possible(db, it)) and every id: Text {
    if fairness.is_movable(db, id) { moves.any(it => it.held_id == id) }
  }
}

spec fn is_possible(db: State, move: HoldMove) -> Bool {
  db.loaners.row(move.held_id) == Loaner { bike: move.held, whereabouts: :offered(move.holder) }
    and db.loaners.row(move.spare_id) == Loaner { bike: move.spare, whereabouts: :free }
    and would_fit(db, move.spare_id, move.holder)
    and every other: Text {
      place_of(db, other) != :free or not fairness.is_better(db, other, move.spare_id, move.holder)
    }
}

spec fn is_the_best(db: State, move: HoldMove, job_id: Text) -> Bool {
  is_possible(db, move) and would_fit(db, move.held_id, job_id) and every other: Text {
    not (fairness.is_movable(db, other) and fairness.is_better(db, other, move.held_id, job_id))
  }
}

spec fn is_carried_out(before: State, after: State, move: HoldMove, job_id: Text) -> Bool {
  identical(after.jobs, before.jobs) and every id: Text {
    after.loaners.row(id)
      == if id == move.held_id {
        some(Loaner { bike: move.held, whereabouts: :offered(job_id) })
      } else if id == move.spare_id {
        some(Loaner { bike: move.spare, whereabouts: :offered(move.holder) })
      } else {
        before.loaners.row(id)
      }
  }
}

spec fn is_within_reach(db: State, id: Text) -> Bool {
  place_of(db, id) == :free or fairness.is_movable(db, id)
}

spec fn is_past_help(db: State, job_id: Text) -> Bool {
  not is_waiting(db, job_id)
    or every id: Text { not (is_within_reach(db, id) and would_fit(db, id, job_id)) }
}

// A move never adds to the line, or to the bikes that someone in it could get.
spec fn narrows(before: State, after: State) -> Bool {
  identical(after.jobs, before.jobs)
    and (every job_id: Text { is_waiting(before, job_id) or not is_waiting(after, job_id) })
    and every id: Text {
      after.loaners.row(id)?.bike == before.loaners.row(id)?.bike
        and (place_of(before, id) == :free or place_of(after, id) != :free)
        and (is_within_reach(before, id) or not is_within_reach(after, id))
    }
}

proof fn stays_fair(first: State, before: State, after: State, move: HoldMove, job_id: Text) {
  require are_fair(first, before) and narrows(first, before)
  require fairness.nobody_waits_for_a_free_bike(before) and is_waiting(before, job_id)
  require is_the_best(before, move, job_id)
  require every earlier: Text {
    if terms.asked_before(before, earlier, job_id) { is_past_help(before, earlier) }
  }

  require is_carried_out(before, after, move, job_id) and narrows(before, after)
  claim are_fair(first, after)

  prove is_fair(before, move.held_id, job_id, was_free: false)
  prove is_fair(before, move.spare_id, move.holder, was_free: true)
  prove every id: Text {
    every holder: Text {
      every was_free: Bool {
        if is_fair(before, id, holder, was_free) { is_fair(after, id, holder, was_free) }
      }
    }
  } by {
    fairness_lasts(before, after, id, holder, was_free)
  }
}

proof fn fairness_lasts(before: State, after: State, id: Text, job_id: Text, was_free: Bool) {
  require narrows(before, after)
  claim if is_fair(before, id, job_id, was_free) { is_fair(after, id, job_id, was_free) }
}
