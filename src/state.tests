// These tests break each rule on purpose. The mutations never do, so nothing else would notice if a
// rule were weakened or removed.
import ./helpers/customers { carrying }
import ./job { Estimate, Stage }
import ./loaner { Bike, Whereabouts }

const trike = Bike { name: "Trike", model: "", capacity: Load { seats: 2, kilos: 40 } }

const school_run = Job {
  customer_name: "",
  request: carrying(seats: 2),
  requested_at: Moment.epoch(),
}

// Each job has its customer's id. Ann is offered a trike, and Cy has too many children for one.
// Bo's repair is finished, and he's riding a second trike.
fn sample_state() -> State {
  var db = State {}
  db.add_job("ann", "ann", school_run)
  db.add_job("bo", "bo", at_stage(:finished))
  db.add_job("cy", "cy", Job { ..school_run, request: carrying(seats: 3) })
  db.loaners.insert("trike", trike_that_is(:offered("ann")))
  db.loaners.insert("second", trike_that_is(:lent("bo")))
  db.returns.record("second")  // That was from an earlier rider, and doesn't end Bo's loan.
  db
}

fn trike_that_is(whereabouts: Whereabouts) -> Loaner { Loaner { bike: trike, whereabouts } }

fn at_stage(stage: Stage) -> Job { Job { ..school_run, stage } }

// Takes back the trike that Bo is riding.
fn take_back(edit db: State, whereabouts: Whereabouts) {
  db.returns.record("second")
  db.loaners.put("second", trike_that_is(whereabouts))
}

// Returns the name of the rule that stops this user's edit, if any does. Mads is the mechanic.
fn broken_rule(user_id: Str, make_edit: fn(edit State)) -> Text? {
  broken_rule_from(sample_state(), user_id, make_edit)
}

fn broken_rule_from(before: State, user_id: Str, make_edit: fn(edit State)) -> Text? {
  role: Role = if user_id == "mads" { :mechanic } else { :customer }
  var after = copy before, tx = saved_state.fake_tx(user_id, Moment.epoch(), role.rank())
  make_edit(edit after)
  saved_state.run_rules(before, after, edit tx)
  tx.broken_rule.map(rule => "{rule.text()}")
}

test "only a mechanic can set someone else's name" {
  expect broken_rule(each("ann", "mads"), db => db.names.put("ann", "Ann")) is none
  expect broken_rule("bo", db => db.names.put("ann", "Ann"))
    == "only a mechanic can set someone else's name"
}

test "only a mechanic can change a loaner" {
  rule = "only a mechanic can change a loaner"
  expect broken_rule("mads", db => db.loaners.put("new", Loaner { bike: trike })) is none
  expect broken_rule("ann", db => db.loaners.put("new", Loaner { bike: trike })) == rule
  expect broken_rule("ann", db => db.loaners.put("trike", trike_that_is(:lent("ann")))) == rule
  expect broken_rule("ann", db => db.loaners.remove("trike")) == rule
}

test "a customer can only ask for, change or cancel their own repair" {
  rule = "a customer can only ask for, change or cancel their own repair"
  expect broken_rule("eva", db => db.add_job("new", "eva", school_run)) is none
  expect broken_rule(each("ann", "mads"), db => db.put_job("ann", at_stage(:canceled))) is none
  expect broken_rule("eva", db => db.add_job("new", "finn", school_run)) == rule
  expect broken_rule("eva", db => db.put_job("ann", at_stage(:canceled))) == rule
  expect broken_rule("eva", db => db.jobs.put("ann", Private("eva", school_run))) == rule
  expect broken_rule("ann", db => db.put_job("ann", at_stage(:finished))) == rule
  expect broken_rule("ann", db => db.jobs.remove("ann")) == rule
  expect broken_rule("bo", db => db.put_job("bo", school_run)) == rule

  quick = Job { ..school_run, estimate: Estimate { minutes: 5 } }
  expect broken_rule("ann", db => db.put_job("ann", quick)) == rule
  expect broken_rule("eva", db => db.add_job("new", "eva", quick)) == rule
  backdated = Job { ..school_run, requested_at: Moment.epoch() - 1h }
  expect broken_rule("ann", db => db.put_job("ann", backdated)) == rule
}

test "a job keeps its owner, and the time that it was really asked for" {
  rule = "a job keeps its owner, and the time that it was really asked for"
  misdated = Job { ..school_run, requested_at: each(Moment.epoch() - 1ms, Moment.epoch() + 1ms) }
  expect broken_rule("mads", db => db.add_job("new", walk_in, school_run)) is none
  expect broken_rule(each("eva", "mads"), db => db.add_job("new", "eva", misdated)) == rule
  expect broken_rule("mads", db => db.put_job("ann", misdated)) == rule
  expect broken_rule("mads", db => db.jobs.put("ann", Private("eva", school_run))) == rule
}

test "a repair is never deleted, and a canceled or collected one stays so" {
  rule = "a repair is never deleted, and a canceled or collected one stays so"
  (was, stage) = (Stage.all[each(0..4)], Stage.all[each(0..4)])
  var before = State {}
  before.add_job("ann", "ann", at_stage(was))
  expect broken_rule_from(before, "mads", db => db.jobs.remove("ann")) == rule

  broken = broken_rule_from(before, "mads", db => db.put_job("ann", at_stage(stage)))
  expect broken == if was is :canceled | :collected and stage != was { some(rule) } else { none }
}

test "an account can only ask for so many repairs in a day" {
  rule = "an account can only ask for so many repairs in a day"
  user_id = each("eva", "mads")
  expect broken_rule(user_id, db => add_canceled(edit db, "eva", 10)) is none
  expect broken_rule(user_id, db => add_canceled(edit db, "eva", 11)) == rule
  expect broken_rule("mads", db => add_canceled(edit db, walk_in, 11)) is none

  // Ann's open repair counts too.
  expect broken_rule("ann", db => add_canceled(edit db, "ann", 10)) == rule
}

fn add_canceled(edit db: State, owner: Str, count: Int) {
  for number in 0..count { db.add_job("{number}", owner, at_stage(:canceled)) }
}

test "a loaner carries the load of whoever it's for" {
  rule = "a loaner carries the load of whoever it's for"
  misplaced = trike_that_is(each(:offered("cy"), :lent("cy"), :offered("nobody")))
  expect broken_rule("mads", db => {
    db.put_job("ann", at_stage(:canceled))  // so that her offer may end
    db.loaners.put("trike", misplaced)
  }) == rule

  heavier = Job { ..school_run, request: each(carrying(seats: 3), carrying(seats: 2, kilos: 41)) }
  expect broken_rule("mads", db => db.put_job("bo", heavier)) == rule
  expect broken_rule("mads", db => db.put_job("bo", at_stage(:collected))) == rule

  var smaller = trike_that_is(:lent("bo"))
  smaller.bike.capacity.seats = 1
  expect broken_rule("mads", db => db.loaners.put("second", smaller)) == rule
}

test "a loaner has to come back before it's lent again or removed" {
  rule = "a loaner has to come back before it's lent again or removed"
  expect broken_rule("mads", db => take_back(edit db, :free)) is none
  expect broken_rule("mads", db => db.loaners.remove("second")) == rule
  expect broken_rule("mads", db => {
    db.add_job("eva", "eva", school_run)
    db.loaners.put("second", trike_that_is(:lent("eva")))
  }) == rule
}

test "a loaner is out until it's taken back" {
  rule = "a loaner is out until it's taken back"
  whereabouts: Whereabouts = each(:free, :out_of_service)
  expect broken_rule("mads", db => take_back(edit db, whereabouts)) is none
  expect broken_rule("mads", db => db.loaners.put("second", trike_that_is(whereabouts))) == rule

  // Taking back another bike doesn't count.
  expect broken_rule("mads", db => {
    db.returns.record("trike")
    db.loaners.put("second", trike_that_is(whereabouts))
  }) == rule

  // Here it's held for Eva by the time that the rules see it.
  expect broken_rule("mads", db => {
    db.add_job("eva", "eva", school_run)
    db.loaners.put("second", trike_that_is(:free))
  }) == rule
}

test "an offer stands until there's a reason to end it" {
  rule = "an offer stands until there's a reason to end it"
  taken = trike_that_is(:offered("cy"))
  expect broken_rule(each("cy", "mads"), db => db.loaners.put("trike", taken)) == rule

  // Here Ann would be offered the new bike instead.
  expect broken_rule("mads", db => {
    db.loaners.put("new", trike_that_is(:free))
    db.loaners.put("trike", trike_that_is(:free))
  }) == rule

  expect broken_rule("mads", db => db.loaners.remove("trike")) == rule

  expect broken_rule("mads", db => db.loaners.put("trike", trike_that_is(:out_of_service))) is none
  expect broken_rule("mads", db => db.loaners.put("trike", trike_that_is(:lent("ann")))) is none
  expect broken_rule("mads", db => db.put_job("ann", at_stage(:finished))) is none
  expect broken_rule("mads", db => {
    db.loaners.put("trike", trike_that_is(:free))
    db.loaners.put("third", trike_that_is(:lent("ann")))
  }) is none
}

test "a hold only moves for someone who doesn't fit the other bike" {
  rule = "an offer stands until there's a reason to end it"
  other_kilos = each(0, 40)
  broken = broken_rule("mads", db => {
    db.add_job("eva", "eva", Job { ..school_run, request: carrying(seats: 2, kilos: 40) })
    db.loaners.put("trike", trike_that_is(:offered("eva")))
    var other = trike_that_is(:offered("ann"))
    other.bike.capacity.kilos = other_kilos
    db.loaners.put("other", other)
  })

  expect broken == if other_kilos == 40 { some(rule) } else { none }
}

test "a hold has one deadline, and doesn't outlast it" {
  rule = "a hold has one deadline, and doesn't outlast it"
  var before = sample_state()
  before.deadlines.put("ann", Moment.epoch() + 1ms)
  user_id = each("ann", "mads")
  expect broken_rule_from(before, user_id, _ => {}) is none
  expect broken_rule_from(before, user_id, db => db.deadlines.remove("ann")) == rule
  expect broken_rule_from(before, user_id, db => db.deadlines.put("ann", Moment.epoch() + 2ms))
    == rule

  // Here it's a new hold that gets the wrong one.
  expect broken_rule(user_id, db => db.deadlines.put("ann", Moment.epoch() + 1_000h)) == rule
}

test "someone else's change can only end a hold once it's overdue" {
  rule = "a customer can only ask for, change or cancel their own repair"
  var before = sample_state()
  before.deadlines.put("ann", Moment.epoch() + 1ms)
  expect broken_rule_from(before, "cy", db => db.put_job("ann", school_run.after_running_out()))
    == rule
  before.deadlines.put("ann", Moment.epoch())
  expect broken_rule_from(before, each("cy", ""), _ => {}) is none
  expect broken_rule_from(before, "cy", db => db.put_job("ann", at_stage(:canceled))) == rule
}

test "only the upgrade, which has no caller and happens once, may change anyone's job" {
  (user_id, was_upgraded) = (each("", "cy"), each(false, true))
  var before = sample_state()
  before.is_upgraded_to_deadlines = was_upgraded
  broken = broken_rule_from(before, user_id, db => {
    db.is_upgraded_to_deadlines = true
    db.put_job("ann", school_run.without_loaner())
  })

  expect (broken is none) == (user_id == "" and not was_upgraded)
}

test "nobody has two loaners, or two open repairs" {
  db = sample_state()
  expect db.loaners.has_conflict("third", trike_that_is(each(:lent("ann"), :offered("bo"))))
  expect db.jobs.has_conflict("new", Private(each("ann", "bo"), school_run))
  expect not db.jobs.has_conflict("new", Private("ann", at_stage(:canceled)))
}

// The offers are made before the rules run, so this asks the rule directly.
test "nobody waits while a loaner that fits is free" {
  var db = sample_state()
  db.loaners.put("third", trike_that_is(:free))
  expect rules.nobody_waits_needlessly(db)
  db.put_job("cy", school_run)
  expect not rules.nobody_waits_needlessly(db)
}

// ## Stands

fn on_stand_of(mechanic_id: Str) -> Stand { Stand { mechanic_id, since: Moment.epoch(), turn: 1 } }

fn queued(awaits_parts: Bool = false) -> Job {
  Job { ..school_run, estimate: Estimate { minutes: 30, awaits_parts } }
}

fn hire(edit tx: saved_state.Tx, name: Str, role: Role) -> Text {
  id = members.add_account(edit tx, "{name}@example.com", members.no_password(), database).id
  members.set_role(edit tx, id, role.rank(), members.allowed_by_app(), database)
  id
}

// The stands are cleared before the rules run, so this asks the rule directly.
test "a stand only has a repair that can be worked on, and is an active mechanic's" {
  var db = State {}, tx = saved_state.fake_tx("", Moment.epoch())
  (mads, eva) = (hire(edit tx, "mads", :mechanic), hire(edit tx, "eva", :customer))
  db.add_job("ann", "ann", queued())
  db.stands.put("ann", on_stand_of(mads))
  expect rules.stands_are_usable(db, tx.members)
  match each(0..7) {
    0 => db.put_job("ann", school_run)
    1 => db.put_job("ann", queued(awaits_parts: true))
    2 => db.put_job("ann", Job { ..queued(), stage: :finished })
    3 => db.put_job("ann", Job { ..queued(), stage: :canceled })
    4 => db.stands.put("ann", on_stand_of(eva))
    5 => db.stands.put("ann", on_stand_of("nobody"))
    else => members.disable(edit tx, mads, members.allowed_by_app(), database)
  }

  expect not rules.stands_are_usable(db, tx.members)
}

test "a repair only comes onto a stand when that stand's mechanic starts it" {
  (is_his_own, was_taken, is_now) = (each(false, true), each(false, true), each(false, true))
  var before = State {}, tx = saved_state.fake_tx("", Moment.epoch(), Role.mechanic.rank())
  (mads, nina) = (hire(edit tx, "mads", :mechanic), hire(edit tx, "nina", :mechanic))
  saved_state.act_as(edit tx, if is_his_own { mads } else { nina })
  before.add_job("ann", "ann", queued())
  if was_taken { before.stands.put("ann", on_stand_of(nina)) }

  var after = copy before
  since = if is_now { Moment.epoch() } else { Moment.epoch() - 1ms }
  after.stands.put("ann", Stand { ..on_stand_of(mads), since })
  saved_state.run_rules(before, after, edit tx)
  rule = "a repair only comes onto a stand when that stand's mechanic starts it"
  expect tx.broken_rule.map(it => "{it.text()}")
    == if is_his_own and is_now and not was_taken { none } else { some(rule) }
}

test "only a mechanic can put a repair down" {
  role = each(Role.customer, Role.mechanic)
  var before = State {}, tx = saved_state.fake_tx("ann", Moment.epoch(), role.rank())
  before.add_job("ann", "ann", queued())
  before.stands.put("ann", on_stand_of(hire(edit tx, "mads", :mechanic)))
  var after = copy before
  after.stands.remove("ann")
  saved_state.run_rules(before, after, edit tx)
  expect tx.broken_rule.map(it => "{it.text()}")
    == if role is :customer { some("only a mechanic can put a repair down") } else { none }
}

test "no mechanic has two repairs" {
  var db = State {}
  db.stands.put("ann", on_stand_of("mads"))
  expect db.stands.has_conflict("bo", on_stand_of("mads"))
  expect not db.stands.has_conflict("bo", on_stand_of("nina"))
}

// ## Promises

test "only a mechanic can change a promise, and only as the repair and the calendar allow" {
  rule = "only a mechanic can change a promise, and only as the repair and the calendar allow"
  var before = State {}
  before.add_job("ann", "ann", queued(awaits_parts: true))
  before.add_job("bo", "bo", Job { ..queued(), stage: :finished })
  before.add_job("cy", "cy", school_run)
  for id in ["ann", "bo", "cy"] { before.put_promise(id, time.Date.from_day_number(1)) }

  // Day 0 is today, which is a Thursday.
  day = each(some(0), some(90), none).map(it => time.Date.from_day_number(it))
  expect broken_rule_from(before, "mads", db => db.put_promise("ann", day)) is none
  expect broken_rule_from(before, "ann", db => db.put_promise("ann", day)) == rule
  for id in ["bo", "cy"] {
    expect broken_rule_from(before, "mads", db => db.put_promise(id, day)) == rule
  }

  bad_day = time.Date.from_day_number(each(-1, 2, 3, 91))
  expect broken_rule_from(before, "mads", db => db.put_promise("ann", bad_day)) == rule
}
