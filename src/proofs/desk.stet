// The lemmas that carry the claims of ranking.rank over to the desk's steps.
part of desk

spec fn mirrors(step: Step, ranked: Ranked) -> Bool {
  step.repair.id == ranked.work.job_id
    and step.minutes == ranked.work.minutes
    and step.people == ranked.people()
    and step.frees?.capacity == ranked.work.frees
    and step.helps?.id == ranked.helps?.job_id
}

spec fn is_made_from(db: State, line: [Waiting], order: [Ranked], steps: [Step]) -> Bool {
  is_the_line(db, line) and steps.size == order.size and every i in 0..steps.size {
    mirrors(steps[i], order[i])
      and (steps[i].frees is none or not terms.is_waiting(db, steps[i].repair.id))
  }
}

// The ranking and the saved rows agree on who could use step `at`'s loaner, after `done` steps.
proof fn same_people(
  db: State,
  line: [Waiting],
  order: [Ranked],
  steps: [Step],
  done: Size,
  at: Size,
) {
  require is_made_from(db, line, order, steps) and done <= at < steps.size
  claim every it in line {
    ranking.could_use(it, order[at].work, order[..done])
      == true_desk.could_use(db, it.job_id, steps[at], steps[..done])
  }

  claim every id: Text {
    if true_desk.could_use(db, id, steps[at], steps[..done]) { line.any(it => it.job_id == id) }
  }
}

proof fn same_helped(db: State, line: [Waiting], order: [Ranked], steps: [Step], at: Size) {
  require is_made_from(db, line, order, steps) and at < steps.size
  require order[at].helps
    == line.first_where(it => ranking.could_use(it, order[at].work, order[..at]))
  claim true_desk.helps_first_in_line(db, steps[at], steps[..at])

  same_people(db, line, order, steps, at, at)
}

proof fn same_lead(
  db: State,
  line: [Waiting],
  order: [Ranked],
  steps: [Step],
  at: Size,
  later: Size,
) {
  require is_made_from(db, line, order, steps) and at <= later < steps.size
  claim true_desk.people_helped(db, steps[later], steps[..at])
    == ranking.people_after(order[..at], order[later].work, line)

  // Both count a second person just if someone could use the loaner.
  same_people(db, line, order, steps, at, later)
}

proof fn place_is_age(db: State, work: [Work]) {
  require every i in 0..work.size {
    every ahead in 0..i { terms.may_be_ahead(db, work[ahead].job_id, work[i].job_id) }
  }

  claim ranking.has_no_repeats(work)
  claim every a in work {
    every b in work {
      if terms.asked_before(db, a.job_id, b.job_id) {
        ranking.place(a, work) < ranking.place(b, work)
      }
    }
  }
}

spec fn is_in_sections(steps: [Step]) -> Bool {
  steps.filter(it => section_of(it.repair) is :ready)
      + steps.filter(it => section_of(it.repair) is :started)
      + steps.filter(it => section_of(it.repair) is :due | :rest)
    == steps
}

spec fn is_sorted_by_section(steps: [Step]) -> Bool {
  every i in 0..steps.size {
    every ahead in 0..i {
      Int(section_of(steps[ahead].repair)) <= Int(section_of(steps[i].repair))
    }
  }
}

proof fn sections_are_in_order(db: State, today: Date, steps: [Step]) {
  require true_desk.has_each_repair_once(db, today, steps)
    and true_desk.has_best_first(db, today, steps)
  claim is_in_sections(steps)

  // The sections are in the order that the claims' tiers are.
  prove every it in steps {
    Int(section_of(it.repair)) == terms.tier(db, it.repair.id, today).0
  }

  prove is_sorted_by_section(steps)

  splits(steps)
}

proof fn splits(steps: [Step]) {
  require is_sorted_by_section(steps)
  claim is_in_sections(steps)

  if not steps.is_empty() { splits(steps[..steps.size - 1]) }
}
