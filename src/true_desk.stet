// What it means for the desk to be true to the saved rows. desk.stet claims this of its reply.
import time { Date }
import ./desk { Desk, Prospect, Step, Stranded }
import ./repairs { Repair }
import ./state { State }
import ./terms {
  asked_before, has_loan, is_open, is_waiting, may_be_ahead, minutes_left, need, saved_job, tier,
}

// This is the order in which the loaners are counted.
pub spec fn all_steps(shown: Desk) -> [Step] { shown.ready + shown.started + shown.ranked }

// The repair is open, and is shown as it's saved.
pub spec fn is_true(db: State, today: Date, repair: Repair) -> Bool {
  job = saved_job(db, repair.id) else return false
  is_open(db, repair.id)
    and repair.customer_name == job.customer_name
    and repair.request == job.request
    and repair.estimate == job.estimate
    and repair.status == job.status()
    and has_loan(db, repair.id, repair.loan)
    and repair.held_until == db.deadlines.row(repair.id)
    and repair.promised == db.promises.row(repair.id)
    and (repair.timing is :late) == terms.is_late(db, repair.id, today)
    and (repair.timing is not :on_time) == terms.is_due(db, repair.id, today)
    and repair.stand.map(it => (it.mechanic_id, it.since, it.turn))
      == db.stands.row(repair.id).map(it => (it.mechanic_id, it.since, it.turn))
}

pub spec fn are_the_open_repairs(db: State, today: Date, open: [Repair]) -> Bool {
  open.all(it => is_true(db, today, it))
    and (every id: Text {
      if is_open(db, id) { open.any(it => it.id == id) }
    })
    and every i in 0..open.size {
      every ahead in 0..i { may_be_ahead(db, open[ahead].id, open[i].id) }
    }
}

// Each repair that can be planned has one step, and no other has any.
pub spec fn has_each_repair_once(db: State, today: Date, steps: [Step]) -> Bool {
  steps.all(it => is_true_step(db, today, it))
    and steps.all_distinct(it => it.repair.id)
    and every id: Text {
      if minutes_left(db, id) is not none { steps.any(it => it.repair.id == id) }
    }
}

pub spec fn is_true_step(db: State, today: Date, step: Step) -> Bool {
  is_true(db, today, step.repair)
    and minutes_left(db, step.repair.id) == step.minutes
    and (if step.helps is some(helped) {
      step.people == 2 and step.frees is not none and is_true(db, today, helped)
    } else {
      step.people == 1
    })
    and match step.repair.loan {
      :offered(it) | :lent(it) => step.frees == it.bike
      :waiting | :not_needed => step.frees is none
    }
}

// Each loaner counts for the first in line who could use it, and for nobody if nobody could.
pub spec fn counts_the_right_people(db: State, steps: [Step]) -> Bool {
  every i in 0..steps.size { helps_first_in_line(db, steps[i], steps[..i]) }
}

pub spec fn helps_first_in_line(db: State, step: Step, done: [Step]) -> Bool {
  opaque

  helped = step.helps else return every id: Text { not could_use(db, id, step, done) }
  could_use(db, helped.id, step, done) and every id: Text {
    not (asked_before(db, id, helped.id) and could_use(db, id, step, done))
  }
}

// Nobody is counted against two loaners, or against their own.
pub spec fn counts_nobody_twice(steps: [Step]) -> Bool {
  every i in 0..steps.size {
    if steps[i].helps is some(helped) {
      helped.id != steps[i].repair.id
        and every earlier in 0..i { helped.id != steps[earlier].helps?.id }
    }
  }
}

// The steps in `done` have already given some people their own bike or a loaner.
pub spec fn could_use(db: State, job_id: Text, step: Step, done: [Step]) -> Bool {
  is_waiting(db, job_id)
    and step.frees is some(bike)
    and need(db, job_id) is some(load)
    and bike.capacity.carries(load)
    and done.all(it => job_id != it.repair.id and job_id != it.helps?.id)
}

// The tiers are in order. Within one, no later repair would put more people on the road per hour in
// a step's place, and no older one would put as many.
pub spec fn has_best_first(db: State, today: Date, steps: [Step]) -> Bool {
  every i in 0..steps.size {
    every later in i..steps.size { outranks(db, today, steps[i], steps[later], steps[..i]) }
  }
}

pub spec fn outranks(db: State, today: Date, step: Step, rival: Step, done: [Step]) -> Bool {
  (own, rivals) = (tier(db, step.repair.id, today), tier(db, rival.repair.id, today))
  if own != rivals { return own < rivals }
  lead = step.people * rival.minutes - people_helped(db, rival, done) * step.minutes
  lead > 0 or (lead == 0 and not asked_before(db, rival.repair.id, step.repair.id))
}

pub spec fn people_helped(db: State, step: Step, done: [Step]) -> Int {
  opaque

  if any id: Text { could_use(db, id, step, done) } { 2 } else { 1 }
}

// Everyone who is waiting for a loaner, or has one held, is listed, and nobody else.
pub spec fn lists_the_stranded(db: State, today: Date, stranded: [Stranded]) -> Bool {
  stranded.all(it => is_true(db, today, it.repair) and is_stranded(db, it.repair.id))
    and every id: Text {
      if is_open(db, id) and is_stranded(db, id) { stranded.any(it => it.repair.id == id) }
    }
}

pub spec fn is_stranded(db: State, job_id: Text) -> Bool {
  is_waiting(db, job_id) or any id: Text { terms.place_of(db, id) == :offered(job_id) }
}

// What a stranded person's row says agrees with the steps. Ranks start at 1.
pub spec fn agrees_with_steps(
  person: Stranded,
  ready: [Step],
  started: [Step],
  ranked: [Step],
) -> Bool {
  id = person.repair.id
  is_true_prospect(person.prospect, id, ready, started, ranked) and match person.rank {
    some(rank) => 1 <= rank <= ranked.size and ranked[rank - 1].repair.id == id
    none => ranked.all(it => it.repair.id != id)
  }
}

pub spec fn is_true_prospect(
  found: Prospect?,
  id: Text,
  ready: [Step],
  started: [Step],
  ranked: [Step],
) -> Bool {
  prospect = found else return (ready + started + ranked).all(it => it.helps?.id != id)
  match prospect.place {
    :ready => ready.any(it => brings(it, prospect, id))
    :started => started.any(it => brings(it, prospect, id))
    :ranked(rank) => 1 <= rank <= ranked.size and brings(ranked[rank - 1], prospect, id)
  }
}

spec fn brings(step: Step, prospect: Prospect, job_id: Text) -> Bool {
  step.helps?.id == job_id
    and step.frees?.name == prospect.loaner
    and step.repair.customer_name == prospect.rider
}

// So no open repair is missing from the desk.
pub spec fn lists_the_unranked(db: State, today: Date, unranked: [Repair]) -> Bool {
  unranked.all(it => is_true(db, today, it) and minutes_left(db, it.id) is none)
    and every id: Text {
      if is_open(db, id) and minutes_left(db, id) is none { unranked.any(it => it.id == id) }
    }
}
