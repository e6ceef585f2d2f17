// What it means for the offers to be fair. state.stet has this proved of every change.
import ./deadline
import ./state { State }
import ./terms {
  asked_before, has_hold, is_overdue, is_their_only_loaner, is_waiting, need, place_of, size_of,
  would_fit,
}

pub spec fn new_offers_are_fair(before: State, after: State) -> Bool {
  opaque

  every id: Text {
    if newly_offered_to(before, after, id) is some(job_id) {
      would_fit(after, id, job_id)
        and is_their_only_loaner(after, id, job_id)
        and is_their_turn(after, id, job_id)
        and is_smallest_left(before, after, id, job_id)
    }
  }
}

// An offer is made again if the need or the capacity changes, so then it counts as new.
spec fn newly_offered_to(before: State, after: State, id: Text) -> Text? {
  some(:offered(job_id)) = place_of(after, id) else return none
  is_old = place_of(before, id) == :offered(job_id) and has_same_terms(before, after, id, job_id)
  if is_old { none } else { job_id }
}

pub spec fn has_same_terms(before: State, after: State, id: Text, job_id: Text) -> Bool {
  need(before, job_id) == need(after, job_id)
    and before.loaners.row(id)?.bike.capacity == after.loaners.row(id)?.bike.capacity
}

// Nobody who asked earlier, and could use this bike, is left waiting.
pub spec fn is_their_turn(db: State, id: Text, job_id: Text) -> Bool {
  every earlier: Text {
    not (asked_before(db, earlier, job_id)
      and is_waiting(db, earlier)
      and would_fit(db, id, earlier))
  }
}

// No smaller bike that fits them is left free, or has just gone to someone who asked later.
spec fn is_smallest_left(before: State, after: State, id: Text, job_id: Text) -> Bool {
  every other: Text {
    if is_better(after, other, id, job_id) {
      place_of(after, other) != :free
        and not (newly_offered_to(before, after, other) is some(rival)
          and asked_before(after, job_id, rival))
    }
  }
}

pub spec fn is_better(db: State, other: Text, id: Text, job_id: Text) -> Bool {
  would_fit(db, other, job_id) and size_of(db, other) < size_of(db, id)
}

pub spec fn nobody_waits_for_a_free_bike(db: State) -> Bool {
  opaque

  every id: Text {
    every job_id: Text {
      not (place_of(db, id) == :free and is_waiting(db, job_id) and would_fit(db, id, job_id))
    }
  }
}

// Nobody waits for a bike that's held for someone who could have a free one instead.
pub spec fn nobody_waits_for_a_movable_hold(db: State) -> Bool {
  opaque

  every id: Text {
    every job_id: Text {
      not (is_movable(db, id) and is_waiting(db, job_id) and would_fit(db, id, job_id))
    }
  }
}

pub spec fn is_movable(db: State, id: Text) -> Bool {
  some(:offered(holder)) = place_of(db, id) else return false
  any spare: Text {
    place_of(db, spare) == :free and would_fit(db, spare, holder)
  }
}

// A hold gets its deadline when it begins, and keeps it whichever bike is held. Nobody else has
// one, so a loan can't run out, and their next hold starts afresh.
pub spec fn holds_are_in_time(before: State, after: State, now: Moment) -> Bool {
  every job_id: Text {
    match after.deadlines.row(job_id) {
      some(until) => has_hold(after, job_id)
        and now < until
        and until == (before.deadlines.row(job_id) else deadline.for_hold(now))
      none => not has_hold(after, job_id)
    }
  }
}

// Whatever one customer does, no other loses a loan, or a hold that has time left. The hold may
// move to another bike.
pub spec fn others_keep_their_bikes(
  before: State,
  after: State,
  user_id: Text,
  now: Moment,
) -> Bool {
  every id: Text {
    if place_of(before, id) is some(:offered(job_id) | :lent(job_id))
        and before.jobs.row(job_id) is some(stored)
        and stored.owner != user_id {
      after.loaners.row(id) == before.loaners.row(id)
        or (place_of(before, id) == :offered(job_id)
          and (is_overdue(before, job_id, now) or holds_one_that_fits(after, job_id)))
    }
  }
}

spec fn holds_one_that_fits(db: State, job_id: Text) -> Bool {
  any id: Text {
    place_of(db, id) == :offered(job_id) and would_fit(db, id, job_id)
  }
}

pub spec fn makes_no_offers(before: State, after: State) -> Bool {
  every id: Text {
    if place_of(after, id) is some(:offered(_)) { place_of(before, id) == place_of(after, id) }
  }
}
