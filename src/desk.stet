// The mechanics' overview: which repair to finish first, and who is stranded meanwhile.
import server/backend { Staff, User }
import ./access
import ./loaner { Bike }
import ./ranking { Ranked, Waiting, Work }
import ./repairs { Repair }
import ./state { State }

// A repair, the work that's left on it, and the waiting customer who would get its loaner.
pub data Step { repair: Repair, minutes: Int, people: Int, frees: Bike?, helps: Repair? }

// The loaner that someone is counted against, who has it now, and the rank of that person's repair.
// There's no rank if it's already finished.
pub data Prospect { loaner: Text, rider: Text, rank: Int? }

// Someone who needs a loaner and isn't riding one, though one may be held for them. `rank` is
// that of their own repair.
pub data Stranded { repair: Repair, rank: Int?, prospect: Prospect? }

pub data Desk {
  ranked: List<Step>,
  ready: List<Step>,
  unranked: List<Repair>,
  stranded: List<Stranded>,
  free_loaners: Int,
  all_loaners: Int,
}

export query overview(staff: Staff, db: State) -> Desk {
  user = User.of_staff(staff)
  open = db.open_job_ids().map(id => repairs.describe(db, id, access.job(db, user, id)))
  steps = plan(open)
  (ready, ranked) = (steps.filter(it => it.minutes == 0), steps.filter(it => it.minutes > 0))
  stranded = open.filter(it => it.loan is :waiting | :offered(_)).map(repair => Stranded {
    repair,
    rank: ranked.find_where(it => it.repair.id == repair.id).map(at => at + 1),
    prospect: find_prospect(repair.id, ready, ranked),
  })

  Desk {
    ranked,
    ready,
    unranked: open.filter(it => it.status is :requested | :awaiting_parts),
    stranded,
    free_loaners: db.loaners.all().values().count(it => it.whereabouts is :free),
    all_loaners: db.loaners.size(),
  }
}

fn plan(open: [Repair]) -> List<Step> {
  line = open
    .filter(it => it.loan is :waiting)
    .map(it => Waiting { job_id: it.id, need: it.request.need })
  ranking.rank(open.filter_map(work_left), line).map(ranked => to_step(ranked, open))
}

// Returns none for a repair that can't be planned yet.
fn work_left(repair: Repair) -> Work? {
  minutes = match repair.status {
    :queued => u16(try repair.estimate?.minutes)
    :finished => 0
    else => return none
  }

  Work { job_id: repair.id, minutes, frees: repair.loan.bike()?.capacity }
}

fn to_step(ranked: Ranked, open: [Repair]) -> Step {
  repair = find_repair(open, ranked.work.job_id)
  Step {
    repair,
    minutes: ranked.work.minutes,
    people: ranked.people(),
    frees: repair.loan.bike(),
    helps: ranked.helps.map(customer => find_repair(open, customer.job_id)),
  }
}

fn find_repair(open: [Repair], id: Str) -> Repair {
  open.first_where(it => it.id == id) else panic("only open repairs are ranked")
}

fn find_prospect(id: Str, ready: [Step], ranked: [Step]) -> Prospect? {
  at = ranked.find_where(it => it.helps?.id == id)
  step = if at is some(i) { ranked[i] } else { try ready.first_where(it => it.helps?.id == id) }
  Prospect {
    loaner: try step.frees?.name,
    rider: step.repair.customer_name,
    rank: at.map(i => i + 1),
  }
}
