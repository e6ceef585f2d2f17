// The mechanics' overview: which repair to start next, and who is stranded meanwhile.
part proofs/desk

import time { Date }
import server/backend { Now, Staff, User }
import ./access
import ./loaner { Bike }
import ./promised_day
import ./ranking { Ranked, Tier, Waiting, Work }
import ./repairs { Repair }
import ./roles { Role }
import ./state { State }
import ./terms
import ./true_desk

// A repair, the work that's left on it, and the waiting customer who would get its loaner.
pub data Step { repair: Repair, minutes: Int, people: Int, frees: Bike?, helps: Repair? }

// The parts of the desk's order, from first to last. The due and the rest make up the ranking.
type Section = ready | started | due | rest

// Both the order and the desk's lists go by this.
fn section_of(repair: Repair) -> Section {
  if repair.status is :finished { return :ready }
  if repair.stand is not none { return :started }
  if repair.timing is :due | :late { :due } else { :rest }
}

// Within their sections, the started go by their turn, and the due by their day.
fn tier_of(repair: Repair) -> Tier {
  section = section_of(repair)
  within = match (section, repair.stand, repair.promised) {
    (:started, some(stand), _) => stand.turn
    (:due, _, some(day)) => day.day_number()
    else => 0
  }

  (Int(section), within)
}

// How the page is told a repair's section. It numbers the whole ranking from 1, due or not.
pub type Place = ready | started | ranked(rank: Int)

// The loaner that someone is counted against, who has it now, and the place of that person's
// repair.
pub data Prospect { loaner: Text, rider: Text, place: Place }

// Someone who needs a loaner and isn't riding one, though one may be held for them. `rank` is
// that of their own repair.
pub data Stranded { repair: Repair, rank: Int?, prospect: Prospect? }

// `started` has the first started first. `own_id` is the repair that's on the reader's own stand.
pub data Desk {
  ranked: List<Step>,
  started: List<Step>,
  own_id: Text?,
  ready: List<Step>,
  unranked: List<Repair>,
  stranded: List<Stranded>,
  late: Int,
  free_loaners: Int,
  all_loaners: Int,
}

export query overview(staff: Staff, db: State, now: Now) -> Desk {
  spec today = promised_day.today(now)
  claim if User.of_staff(staff).role > Role.customer.rank() { succeeds }
  claim if succeeds {
    true_desk.has_each_repair_once(db, today, true_desk.all_steps(result))
      and result.ready.all(it => it.minutes == 0)
      and result.started.all(it => it.minutes > 0 and db.stands.row(it.repair.id) is not none)
      and result.ranked.all(it => it.minutes > 0 and db.stands.row(it.repair.id) is none)
  }

  claim if succeeds {
    true_desk.has_best_first(db, today, true_desk.all_steps(result))
  }

  claim if succeeds {
    true_desk.counts_the_right_people(db, true_desk.all_steps(result))
  }

  claim if succeeds { true_desk.counts_nobody_twice(true_desk.all_steps(result)) }
  claim if succeeds { true_desk.lists_the_unranked(db, today, result.unranked) }
  claim if succeeds { true_desk.lists_the_stranded(db, today, result.stranded) }
  claim if succeeds {
    result.stranded.all(
      it => true_desk.agrees_with_steps(it, result.ready, result.started, result.ranked)
    )
  }

  user = User.of_staff(staff)
  day = promised_day.today(now)
  open = open_repairs(db, day, user)
  prove every it in open {
    (terms.minutes_left(db, it.id) is none) == (it.status is :requested | :awaiting_parts)
  }

  steps = plan(proof_only(db), proof_only(day), open)
  ready = steps.filter(it => section_of(it.repair) is :ready)
  started = steps.filter(it => section_of(it.repair) is :started)
  ranked = steps.filter(it => section_of(it.repair) is :due | :rest)
  proof sections_are_in_order(db, day, steps)
  Desk {
    ranked,
    started,
    own_id: db.stands.find(it => it.mechanic, user.id).map(((id, _)) => id),
    ready,
    unranked: open.filter(it => it.status is :requested | :awaiting_parts),
    stranded: list_stranded(proof_only(db), proof_only(day), open, ready, started, ranked),
    late: open.count(it => it.timing is :late),
    free_loaners: db.loaners.all().values().count(it => it.whereabouts is :free),
    all_loaners: db.loaners.size(),
  }
}

fn open_repairs(db: State, today: Date, user: User) -> List<Repair> {
  claim if user.role > Role.customer.rank() { succeeds }
  claim if succeeds { true_desk.are_the_open_repairs(db, today, result) }

  ids = db.open_job_ids()
  var open = List<Repair>()
  for done, id in ids {
    invariant open.size == done
    invariant every i in 0..done {
      open[i].id == ids[i] and true_desk.is_true(db, today, open[i])
    }

    open.push(repairs.describe(db, id, access.job(db, user, id), today))
  }

  open
}

fn plan(db: ProofOnly<State>, today: ProofOnly<Date>, open: [Repair]) -> List<Step> {
  proved require true_desk.are_the_open_repairs(db, today, open)
  claim true_desk.has_each_repair_once(db, today, result)
  claim true_desk.counts_nobody_twice(result)
  claim true_desk.counts_the_right_people(db, result)
  claim true_desk.has_best_first(db, today, result)

  (work, line) = (all_work(db, today, open), waiting_line(db, today, open))
  order = ranking.rank(work, line)
  steps = to_steps(order, open)

  proof place_is_age(db, work)
  proof permutation_distinct(order.map(it => it.work), work, it => it.job_id)
  prove every i in 0..steps.size { work.has(order[i].work) and mirrors(steps[i], order[i]) }
  prove every i in 0..steps.size { true_desk.is_true_step(db, today, steps[i]) }
  prove is_made_from(db, line, order, steps)
  prove every i in 0..steps.size { true_desk.helps_first_in_line(db, steps[i], steps[..i]) } by {
    same_helped(db, line, order, steps, i)
  }

  prove every i in 0..steps.size {
    every later in i..steps.size {
      true_desk.outranks(db, today, steps[i], steps[later], steps[..i])
    }
  } by {
    same_lead(db, line, order, steps, i, later)
    prove ranking.is_no_better(order[later].work, order[i], order[..i], line)
  }

  steps
}

fn waiting_line(db: ProofOnly<State>, today: ProofOnly<Date>, open: [Repair]) -> List<Waiting> {
  proved require true_desk.are_the_open_repairs(db, today, open)
  claim is_the_line(db, result)

  open.filter(it => it.loan is :waiting).map(it => Waiting { job_id: it.id, need: it.request.need })
}

spec fn is_the_line(db: State, line: [Waiting]) -> Bool {
  line.all(it => terms.is_waiting(db, it.job_id) and terms.need(db, it.job_id) == it.need)
    and (every id: Text {
      if terms.is_waiting(db, id) { line.any(it => it.job_id == id) }
    })
    and every i in 0..line.size {
      every ahead in 0..i { terms.may_be_ahead(db, line[ahead].job_id, line[i].job_id) }
    }
}

fn all_work(db: ProofOnly<State>, today: ProofOnly<Date>, open: [Repair]) -> List<Work> {
  proved require true_desk.are_the_open_repairs(db, today, open)
  claim every work in result { terms.minutes_left(db, work.job_id) == Int(work.minutes) }
  claim every work in result { terms.tier(db, work.job_id, today) == work.tier }
  claim every work in result {
    every it in open {
      if it.id == work.job_id { work.frees == it.loan.bike()?.capacity }
    }
  }

  claim every id: Text {
    if terms.minutes_left(db, id) is not none { result.any(it => it.job_id == id) }
  }

  claim every i in 0..result.size {
    every ahead in 0..i {
      terms.may_be_ahead(db, result[ahead].job_id, result[i].job_id)
    }
  }

  open.filter_map(work_left)
}

// Returns none for a repair that can't be planned yet.
fn work_left(repair: Repair) -> Work? {
  minutes = match repair.status {
    :queued => u16(try repair.estimate?.minutes)
    :finished => 0
    else => return none
  }

  Work { job_id: repair.id, tier: tier_of(repair), minutes, frees: repair.loan.bike()?.capacity }
}

fn to_steps(order: [Ranked], open: [Repair]) -> List<Step> {
  claim result.size == order.size
  claim every i in 0..order.size { is_step_for(result[i], order[i], open) }

  var steps = List<Step>()
  for ranked in order { steps.push(to_step(ranked, open)) }
  steps
}

spec fn is_step_for(step: Step, ranked: Ranked, open: [Repair]) -> Bool {
  open.has(step.repair)
    and step.repair.id == ranked.work.job_id
    and step.minutes == ranked.work.minutes
    and step.people == ranked.people()
    and step.frees == step.repair.loan.bike()
    and step.helps?.id == ranked.helps?.job_id
    and if step.helps is some(helped) { open.has(helped) }
}

fn to_step(ranked: Ranked, open: [Repair]) -> Step {
  claim is_step_for(result, ranked, open)

  repair = find_repair(open, ranked.work.job_id)
  Step {
    repair,
    minutes: ranked.work.minutes,
    people: ranked.people(),
    frees: repair.loan.bike(),
    helps: ranked.helps.map(customer => find_repair(open, customer.job_id)),
  }
}

fn find_repair(open: [Repair], id: Str) -> Repair {
  open.first_where(it => it.id == id) else panic("only open repairs are ranked")
}

fn list_stranded(
  db: ProofOnly<State>,
  today: ProofOnly<Date>,
  open: [Repair],
  ready: [Step],
  started: [Step],
  ranked: [Step],
) -> List<Stranded> {
  proved require true_desk.are_the_open_repairs(db, today, open)
  proved require (ready + started + ranked).all(it => it.helps is none or it.frees is not none)
  claim true_desk.lists_the_stranded(db, today, result)
  claim result.all(it => true_desk.agrees_with_steps(it, ready, started, ranked))

  prove every it in open {
    true_desk.is_stranded(db, it.id) == (it.loan is :waiting | :offered(_))
  }

  open.filter(it => it.loan is :waiting | :offered(_)).map(repair => Stranded {
    repair,
    rank: ranked.find_where(it => it.repair.id == repair.id).map(at => at + 1),
    prospect: find_prospect(repair.id, ready, started, ranked),
  })
}

fn find_prospect(id: Str, ready: [Step], started: [Step], ranked: [Step]) -> Prospect? {
  proved require (ready + started + ranked).all(it => it.helps is none or it.frees is not none)
  claim true_desk.is_true_prospect(result, id, ready, started, ranked)

  if ranked.find_where(it => it.helps?.id == id) is some(at) {
    return to_prospect(ranked[at], :ranked(at + 1))
  }

  if started.first_where(it => it.helps?.id == id) is some(step) {
    return to_prospect(step, :started)
  }

  to_prospect(try ready.first_where(it => it.helps?.id == id), :ready)
}

fn to_prospect(step: Step, place: Place) -> Prospect? {
  Prospect { loaner: try step.frees?.name, rider: step.repair.customer_name, place }
}
