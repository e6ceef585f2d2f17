// What the server saves, and the rules that it follows. Rows are held in memory, and each change is
// synced to a log on disk before the reply is sent.
import time
import server/members
import server/private_rows { Private }
import server/saved_state
import server/store
import ../share/load { Load }
import ./fairness
import ./holds
import ./job { Job }
import ./loaner { Loaner }
import ./moves
import ./news
import ./offers
import ./returns { Returns }
import ./roles { Role }
import ./rules
import ./stand { Stand }
import ./stands
import ./terms

// A form shows the message that follows each `where`.
pub type UserName = Text
  where not it.is_blank() and it.char_count() <= 100, "Enter a name of up to 100 characters."

// The owner of a job that was booked at the desk. No account has this id.
pub const walk_in = "walk-in"

// Anyone can join, and a job is kept for good, so without this one account could fill the store.
pub const max_requests_a_day = 10

// `line` has the open jobs, in the order that they were asked for. `asked_on` has every job, under
// its owner and its date in UTC.
pub data JobIndexes {
  customer: store.Index<Text>,
  open_for: store.Index<Text>,
  line: store.Index<Moment>,
  asked_on: store.Index<(Text, time.Date)>,
}

pub JobIndexes is store.Indexes<Text, Private<Job>> {
  fn add_keys(edit self, _id: Text, stored: Private<Job>) {
    @customer.add(stored.owner)
    job = stored.read_for_index(@line)
    @asked_on.add((stored.owner, time.date(job.requested_at)))
    if not job.is_open() { return }
    @line.add(job.requested_at)

    // A customer has only one open repair.
    if stored.owner != walk_in { @open_for.add_unique(stored.owner) }
  }
}

pub data LoanerIndexes { job: store.Index<Text> }

pub LoanerIndexes is store.Indexes<Text, Loaner> {
  fn add_keys(edit self, _id: Text, loaner: Loaner) {
    // Nobody has two loaners.
    if loaner.job_id() is some(id) { @job.add_unique(id) }
  }
}

pub data DeadlineIndexes { due: store.Due }

pub DeadlineIndexes is store.Indexes<Text, Moment> {
  fn add_keys(edit self, _job_id: Text, until: Moment) { @due.add(until) }
}

pub data StandIndexes { mechanic: store.Index<Text> }

pub StandIndexes is store.Indexes<Text, Stand> {
  // No mechanic has two repairs.
  fn add_keys(edit self, _job_id: Text, stand: Stand) { @mechanic.add_unique(stand.mechanic_id) }
}

// A phone call that a mechanic owes a walk-in. It has the ids of the first and the latest move of
// their day that put them on that mechanic's list.
pub data SavedCall { first_move: Text, last_move: Text }

pub type State {
  // By user id. Show these to others, and not email addresses.
  pub names: store.Table<Text, UserName> = store.Table(),
  pub loaners: store.Table<Text, Loaner, store.InMemory, LoanerIndexes> = store.Table(),
  pub jobs: store.Table<Text, Private<Job>, store.InMemory, JobIndexes> = store.Table(),
  pub returns: Returns = Returns(),

  // When each hold runs out. It's by the job's id, since the bike may change meanwhile.
  pub deadlines: store.Table<Text, Moment, store.InMemory, DeadlineIndexes> = store.Table(),

  // Whether startup.stet has made its one change to the data from before holds had deadlines.
  pub is_upgraded_to_deadlines: Bool = false,

  // It's by the job's id, so a repair can't be on two stands.
  pub stands: store.Table<Text, Stand, store.InMemory, StandIndexes> = store.Table(),

  // The day that each job was promised for. Only `put_promise` edits it.
  pub readonly promises: store.Table<Text, time.Date> = store.Table(),

  // The last day that was withdrawn from each job, which its customer may still believe in. The
  // mail only asks whether there is one. The day stays since it's already saved, and dropping it
  // would take a migration.
  pub readonly withdrawn_days: store.Table<Text, time.Date> = store.Table(),

  // By the mechanic's id and the job's. See call_list.stet.
  pub readonly to_call: store.Table<(Text, Text), SavedCall> = store.Table(),
}

pub State is store.Tables { is_upgraded_to_deadlines as "is_upgraded" }

pub fn State.new() -> State { State {} }

// The oldest request comes first.
pub fn State.open_job_ids(self) -> List<Text> {
  claim every id: Text { result.has(id) == terms.is_open(self, id) }
  claim terms.is_in_order(self, result)

  ids = @jobs.all_by(it => it.line).keys()
  prove every id: Text { ids.has(id) == terms.is_open(self, id) }
  prove every i in 0..ids.size {
    every ahead in 0..i { not terms.asked_before(self, ids[i], ids[ahead]) }
  }

  // The index has each job once, but the store doesn't promise that to a proof.
  without_repeats(ids)
}

fn without_repeats(ids: [Text]) -> List<Text> {
  claim every id: Text { result.has(id) == ids.has(id) }
  claim every i in 0..result.size {
    every earlier in 0..i {
      ids.find(result[earlier]) is some(a) and ids.find(result[i]) is some(b) and a < b
    }
  }

  var kept = List<Text>(), seen = Set<Text>()
  for done, id in ids {
    invariant every other: Text { seen.has(other) == ids[..done].has(other) }

    if seen.has(id) { continue }
    seen.add(id)
    kept.push(id)
  }

  kept
}

// Gives the loaner that's held for a job or lent to it, and that loaner's id.
pub fn State.loaner_of(self, job_id: Str) -> (Text, Loaner)? {
  claim if result is some((id, loaner)) {
    @loaners.row(id) == loaner
      and every other: Text { terms.is_with(self, other, job_id) == (other == id) }
  } else {
    every id: Text { not terms.is_with(self, id, job_id) }
  }

  @loaners.find(it => it.job, job_id)
}

// The offers and the rules cover every customer, so they can read any job. main.stet keeps the
// exports from calling this.
pub fn opened(stored: Private<Job>) -> Job {
  stored.read(private_rows.read_as(stored.owner)) else panic("a row's owner can read it")
}

// What a loaner for this job has to carry, or none if it doesn't need one.
pub fn State.need_of(self, job_id: Str) -> Load? {
  claim result == terms.need(self, job_id)

  job = opened(try @jobs.get(job_id))
  if job.needs_loaner() { job.request.need } else { none }
}

pub fn State.is_walk_in(self, job_id: Str) -> Bool { @jobs.get(job_id)?.owner == walk_in }

// Gives the id of each job that a loaner is held for.
pub fn State.holders(self) -> List<Text> {
  claim every job_id: Text { result.has(job_id) == terms.has_hold(self, job_id) }

  @loaners.all().keys().filter_map(id => @loaners.get(id)?.held_for())
}

// This can be true for a moment, until the next change ends the hold.
pub fn State.has_run_out(self, job_id: Str, now: Moment) -> Bool {
  claim result == terms.is_overdue(self, job_id, now)

  @deadlines.get(job_id) is some(until) and until <= now
}

pub fn State.requests_that_day(self, owner: Str, when: Moment) -> Int {
  @jobs.count_by(it => it.asked_on, (owner, time.date(when)))
}

pub fn State.add_job(edit self, id: Str, owner: Str, take job: Job) {
  claim identical(@loaners, old @loaners) and @jobs.differs_only_at(old @jobs, id)
  claim (old @jobs).row(id) is none
  claim @jobs.row(id) is some(row) and opened(row) == job and row.owner == owner
  claim every day: (Text, time.Date) {
    @jobs.rows_with(it => it.asked_on, day).size()
      <= (old @jobs).rows_with(it => it.asked_on, day).size() + 1
  }

  @jobs.insert(id, Private(owner, job))
}

pub fn State.put_job(edit self, id: Str, take job: Job) {
  claim identical(@loaners, old @loaners) and @jobs.differs_only_at(old @jobs, id)
  claim @jobs.row(id) is some(row)
    and opened(row) == job
    and row.owner == (old @jobs).row(id)?.owner

  stored = @jobs.get(id) else panic("a job is read before it's changed")
  @jobs.put(id, Private(stored.owner, job))
}

// main.stet lists who may call this.
pub fn State.put_promise(edit self, job_id: Str, day: time.Date?) {
  if day is some(promised) {
    @promises.put(job_id, promised)
  } else if @promises.get(job_id) is some(withdrawn) {
    @withdrawn_days.put(job_id, withdrawn)
    @promises.remove(job_id)
  }
}

// main.stet lists who may call these two.
pub fn State.add_call(edit self, mechanic_id: Str, job_id: Str, move_id: Str) {
  first_move = @to_call.get((mechanic_id, job_id))?.first_move else Text(move_id)
  @to_call.put((mechanic_id, job_id), SavedCall { first_move, last_move: move_id })
}

pub fn State.remove_call(edit self, mechanic_id: Str, job_id: Str) {
  @to_call.remove((mechanic_id, job_id))
}

pub const database = saved_state.Database<State>.new()

// Users sign in with an email address that they've shown is theirs. Their session is in a cookie.
pub const store_options: saved_state.Options = saved_state.Options {
  members: members.Options {
    token_transport: :cookie,
    names: :confirmed_emails,
    // So that an admin who leaves can be removed by another. Any admin can then demote or disable
    // the rest.
    top_role: Role.admin.rank(),
  },
}

pub State is saved_state.Stored {
  keeps_members = true
  keeps_jobs = true
  staff_role = Role.mechanic.rank()  // The lowest rank for an export that takes `Staff`.

  // The first five steps have to come in this order.
  fn add_to_change(before: State, edit after: State, edit tx: saved_state.Tx) {
    // The overdue holds end before the offers, which pass their bikes on.
    holds.end_overdue(edit after, tx.now)
    offers.update(before, edit after)

    // This is claimed here, since a move is an exception to the offer's being the smallest.
    if not tx.skips_proof {
      proved require fairness.new_offers_are_fair(before, after)
    }

    // A hold only moves for someone whom the offers have left waiting.
    moves.make_room(edit after)

    // Both an offer and a move can begin a hold, and the mail gives its deadline.
    holds.update_deadlines(edit after, tx.now)
    news.queue_mail(before, after, edit tx)

    // This could come anywhere. The steps above don't read the stands, or make one unusable.
    stands.clear_unusable(edit after, tx.members)
  }

  fn invariants(before: State, after: State, edit checks: saved_state.Checks) {
    checks.guard_rule(
      "a loaner carries the load of whoever it's for",
      rules.every_loaner_fits(after),
    )
    checks.guard_rule(
      "nobody waits while a loaner that fits is free",
      rules.nobody_waits_needlessly(after),
    )
  }

  // This runs after every change, whichever mutation, job or sign-up made it. If a rule is broken,
  // nothing is saved, and the log names the first.
  fn rules(before: State, after: State, edit tx: saved_state.Tx) {
    // A new table won't compile until it's listed here, so give it a rule or say why it needs none.
    State {
      names: _,
      jobs: _,
      is_upgraded_to_deadlines: _,
      loaners: _,
      returns: _,
      deadlines: _,
      stands: _,
      promises: _,
      // This only changes in `put_promise`, along with a promise, so that rule covers it.
      withdrawn_days: _,
      // A list to call binds no other row, and main.stet claims that only three of the mechanics'
      // calls can edit one.
      to_call: _,
    } = after

    guard_names(before, after, edit tx)
    guard_repairs(before, after, edit tx)
    guard_loans(before, after, edit tx)
    guard_holds(before, after, edit tx)
    guard_stands(before, after, edit tx)
    guard_promises(before, after, edit tx)

    // No change ever has to be stopped by the invariants. Keep this here: the functions above only
    // pass their proofs on to each change because this one has a `proved require` of its own.
    if not tx.skips_proof {
      proved require if rules.all_fit(before) { rules.all_fit(after) }
      proved require fairness.nobody_waits_for_a_free_bike(after)
      proved require fairness.nobody_waits_for_a_movable_hold(after)
    }
  }
}

// ## The rules, by subject
//
// Each is checked on every change. With a `proved require`, it's also proved that no change can
// break it.

// The upgrade has no caller, and finishes what the mechanics began by disabling accounts.
fn is_upgrade_to_deadlines(before: State, after: State, tx: saved_state.Tx) -> Bool {
  tx.user_id == "" and after.is_upgraded_to_deadlines and not before.is_upgraded_to_deadlines
}

fn guard_names(before: State, after: State, edit tx: saved_state.Tx) {
  only_own_name = after.names.all_changes(before.names, (id, _, _) => id == tx.user_id)
  tx.guard_rule(
    "only a mechanic can set someone else's name",
    roles.is_mechanic(tx.role) or only_own_name,
  )
}

fn guard_repairs(before: State, after: State, edit tx: saved_state.Tx) {
  customers_change_only_their_own = tx.keeps_rule(
    "a customer can only ask for, change or cancel their own repair",
    roles.is_mechanic(tx.role)
      or is_upgrade_to_deadlines(before, after, tx)
      or rules.is_customers_change(before, after, tx.user_id, tx.now),
  )
  proved require customers_change_only_their_own

  jobs_keep_owner_and_time = tx.keeps_rule(
    "a job keeps its owner, and the time that it was really asked for",
    rules.jobs_keep_owner_and_time(before, after, tx.now),
  )
  proved require jobs_keep_owner_and_time

  jobs_are_kept_and_stay_closed = tx.keeps_rule(
    "a repair is never deleted, and a canceled or collected one stays so",
    rules.jobs_are_kept_and_stay_closed(before, after),
  )
  proved require jobs_are_kept_and_stay_closed

  new_jobs_are_within_limit = tx.keeps_rule(
    "an account can only ask for so many repairs in a day",
    rules.new_jobs_are_within_limit(before, after),
  )
  proved require new_jobs_are_within_limit
}

fn guard_loans(before: State, after: State, edit tx: saved_state.Tx) {
  only_mechanics_change_loaners = tx.keeps_rule(
    "only a mechanic can change a loaner",
    roles.is_mechanic(tx.role) or rules.only_offers_changed(before, after),
  )
  proved require only_mechanics_change_loaners

  loans_end_before_others_begin = tx.keeps_rule(
    "a loaner has to come back before it's lent again or removed",
    rules.loans_end_before_others_begin(before, after),
  )
  proved require loans_end_before_others_begin

  loans_end_by_returns = tx.keeps_rule(
    "a loaner is out until it's taken back",
    rules.loans_end_by_returns(before, after),
  )
  proved require loans_end_by_returns
}

fn guard_holds(before: State, after: State, edit tx: saved_state.Tx) {
  offers_stand = tx.keeps_rule(
    "an offer stands until there's a reason to end it",
    rules.offers_stand(before, after),
  )
  proved require offers_stand

  holds_are_in_time = rules.holds_keep_their_deadlines(before, after, tx.now)
  tx.guard_rule("a hold has one deadline, and doesn't outlast it", holds_are_in_time)

  if not tx.skips_proof {
    proved require if rules.all_fit(after) { holds_are_in_time }
    proved require roles.is_mechanic(tx.role)
      or is_upgrade_to_deadlines(before, after, tx)
      or fairness.others_keep_their_bikes(before, after, tx.user_id, tx.now)
  }
}

fn guard_stands(before: State, after: State, edit tx: saved_state.Tx) {
  stands_are_usable = tx.keeps_rule(
    "a stand only has a repair that can be worked on, and is an active mechanic's",
    rules.stands_are_usable(after, tx.members),
  )
  proved require stands_are_usable

  stands_are_filled_by_starts = tx.keeps_rule(
    "a repair only comes onto a stand when that stand's mechanic starts it",
    rules.stands_are_filled_by_starts(before, after, tx.user_id, tx.now),
  )
  proved require stands_are_filled_by_starts

  only_mechanics_put_down = tx.keeps_rule(
    "only a mechanic can put a repair down",
    roles.is_mechanic(tx.role) or rules.only_unusable_stands_are_emptied(before, after, tx.members),
  )
  proved require only_mechanics_put_down
}

fn guard_promises(before: State, after: State, edit tx: saved_state.Tx) {
  promises_are_allowed = tx.keeps_rule(
    "only a mechanic can change a promise, and only as the repair and the calendar allow",
    rules.promises_are_allowed(before, after, roles.is_mechanic(tx.role), tx.now),
  )
  proved require promises_are_allowed
}
