// The lemmas that carry the claims of ranking.rank over to the desk's steps.
part of desk

spec fn mirrors(step: Step, ranked: Ranked) -> Bool {
  step.repair.id == ranked.work.job_id
    and step.minutes == ranked.work.minutes
    and step.people == ranked.people()
    and step.frees?.capacity == ranked.work.frees
    and step.helps?.id == ranked.helps?.job_id
}

spec fn is_made_from(db: State, line: [Waiting], order: [Ranked], steps: [Step]) -> Bool {
  is_the_line(db, line) and steps.size == order.size and every i in 0..steps.size {
    mirrors(steps[i], order[i])
      and (steps[i].frees is none or not terms.is_waiting(db, steps[i].repair.id))
  }
}

// The ranking and the saved rows agree on who could use step `at`'s loaner, after `done` steps.
proof fn same_people(
  db: State,
  line: [Waiting],
  order: [Ranked],
  steps: [Step],
  done: Size,
  at: Size,
) {
  require is_made_from(db, line, order, steps) and done <= at < steps.size
  claim every it in line {
    ranking.could_use(it, order[at].work, order[..done])
      == true_desk.could_use(db, it.job_id, steps[at], steps[..done])
  }

  claim every id: Text {
    if true_desk.could_use(db, id, steps[at], steps[..done]) { line.any(it => it.job_id == id) }
  }
}

proof fn same_helped(db: State, line: [Waiting], order: [Ranked], steps: [Step], at: Size) {
  require is_made_from(db, line, order, steps) and at < steps.size
  require order[at].helps
    == line.first_where(it => ranking.could_use(it, order[at].work, order[..at]))
  claim true_desk.helps_first_in_line(db, steps[at], steps[..at])

  same_people(db, line, order, steps, at, at)
}

proof fn same_lead(
  db: State,
  line: [Waiting],
  order: [Ranked],
  steps: [Step],
  at: Size,
  later: Size,
) {
  require is_made_from(db, line, order, steps) and at <= later < steps.size
  claim true_desk.people_helped(db, steps[later], steps[..at])
    == ranking.people_after(order[..at], order[later].work, line)

  // Both count a second person just if someone could use the loaner.
  same_people(db, line, order, steps, at, later)
}

proof fn place_is_age(db: State, work: [Work]) {
  require every i in 0..work.size {
    every ahead in 0..i { terms.may_be_ahead(db, work[ahead].job_id, work[i].job_id) }
  }

  claim ranking.has_no_repeats(work)
  claim every a in work {
    every b in work {
      if terms.asked_before(db, a.job_id, b.job_id) {
        ranking.place(a, work) < ranking.place(b, work)
      }
    }
  }
}

proof fn finished_come_first(db: State, today: Date, steps: [Step]) {
  require true_desk.has_each_repair_once(db, today, steps)
    and true_desk.has_best_first(db, today, steps)
  claim steps.filter(it => it.minutes == 0) + steps.filter(it => it.minutes > 0) == steps

  // No repair that takes time can outrank one that takes none.
  prove every i in 0..steps.size {
    every ahead in 0..i { steps[i].minutes > 0 or steps[ahead].minutes == 0 }
  }

  splits(steps)
}

proof fn splits(steps: [Step]) {
  require every i in 0..steps.size { steps[i].minutes >= 0 }
  require every i in 0..steps.size {
    every ahead in 0..i { steps[i].minutes > 0 or steps[ahead].minutes == 0 }
  }

  claim steps.filter(it => it.minutes == 0) + steps.filter(it => it.minutes > 0) == steps

  last = steps.last() else return
  if last.minutes > 0 { splits(steps[..steps.size - 1]) }
}
