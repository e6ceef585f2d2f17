// Plays whatever may happen at the workshop on both the server and a plain model of NOTES.md, and
// compares the loaners, the stands, the promises and the desk. The model shares no code with the
// server.
import calls { Edit, Seen }
import time
import server/scenarios { Reply, TestClient, kill, start, wait }
import ../share/load { Load }
import ./helpers/accounts { invited, set_disabled_by_name, signed_in }
import ./helpers/calendar { begin_at, january, on }
import ./helpers/customers { carrying, customer }
import ./helpers/mechanics {
  add_loaner, mark_finished, plan_of, repair, shown_batch, shown_promise,
}
import ./job { Estimate, Minutes, Request }
import ./lending
import ./loaner { Bike }
import ./loaners
import ./main { play }
import ./people
import ./promises
import ./repairs
import ./requests
import ./rescheduling
import ./stands { Placement }

// Customers are numbered in the order that they asked, and bikes in the order that they were added.
type Who = Int where 0 <= it <= 4
type Which = Int where 0 <= it <= 2
type Hours = Int where 0 <= it <= 17  // Forty of these end before a sign-in's 30 days do.

const everyone: List<Who> = [0, 1, 2, 3, 4]

// A hold only moves between unlike bikes, so several of these don't carry one another.
table Cargo | seats: Int | kilos: Int {
  child     | 1          | 0
  crate     | 0          | 25
  both      | 1          | 25
  twins     | 2          | 0
  pallet    | 0          | 75
  family    | 2          | 25
}

fn Cargo.load(self) -> Load { Load { seats: @seats, kilos: @kilos } }

type Event =
  | change_need(Who, Cargo)
  | change_mind(Who)
  | disable_or_enable(Who)
  | finish_or_reopen(Who)
  | lend_or_take_back(Which, is_broken: Bool)
  | park_or_unpark(Which)
  | resize(Which, Cargo)
  | wait(Hours)
  | crash(down_for: Hours)

type Mechanic = Int where 0 <= it <= 1
type DaysAhead = Int where -1 <= it <= 7

table Length   | minutes: Minutes {
  short        | 30
  twice        | 60
  nearly_a_day | 479
  a_day        | 480
  two_days     | 960
}

// Unlike an Event, these are sent even if they should be refused.
type Planning =
  | estimate(Who, Length)
  | order_or_get_parts(Who)
  | start(Who, Mechanic)
  | put_down(Who, Length)
  | promise(Who, DaysAhead)
  | withdraw(Who)
  | move_day_of(Who, DaysAhead)  // It's today's that are moved, if they have no promise.
  | leave_and_return(Mechanic, is_disabled: Bool)

// ## The model

data Person {
  need: Cargo,
  wants_loaner: Bool = true,
  is_finished: Bool = false,
  is_disabled: Bool = false,
  held_until: Int? = none,
  ran_out: Bool = false,
  minutes: Minutes? = none,
  awaits_parts: Bool = false,
  promised_day: Int? = none,
}

data Spare { capacity: Cargo, holder: Who? = none, is_out: Bool = false, is_parked: Bool = false }

// Hours count from the start of Monday 11 January, and everything happens at half past.
data Model {
  people: List<Person>,
  spares: List<Spare>,
  hour: Int = 3 * 24 + 10,
  stands: List<(Who, Mechanic)> = [],  // The first started is first.
}

fn Model.spare_of(self, who: Who) -> Size? { @spares.find_where(it => it.holder == who) }

fn Model.is_riding(self, who: Who) -> Bool { @spares.any(it => it.holder == who and it.is_out) }

fn Model.needs_one(self, who: Who) -> Bool {
  @people[who].wants_loaner and not @people[who].is_finished
}

fn Model.is_waiting(self, who: Who) -> Bool { @needs_one(who) and @spare_of(who) is none }

fn Model.fits(self, which: Which, who: Who) -> Bool {
  (capacity, need) = (@spares[which].capacity, @people[who].need)
  capacity.seats >= need.seats and capacity.kilos >= need.kilos
}

fn Model.smallest_first(self) -> List<Which> {
  all: List<Which> = [0, 1, 2]
  all.sorted_by(it => 25 * @spares[it].capacity.seats + @spares[it].capacity.kilos)
}

fn Model.smallest_free(self, who: Who) -> Which? {
  @smallest_first().first_where(it => {
    @spares[it].holder is none and not @spares[it].is_parked and @fits(it, who)
  })
}

// Events that the workshop would refuse are left out.
fn Model.allows(self, event: Event) -> Bool {
  match event {
    :change_need(who, need) =>
      not @people[who].is_finished and not @is_riding(who) and need != @people[who].need
    :change_mind(who) => not @people[who].is_finished
    :lend_or_take_back(which, _) => @spares[which].holder is not none
    :park_or_unpark(which) => not @spares[which].is_out
    :resize(which, capacity) => not @spares[which].is_out and capacity != @spares[which].capacity
    :disable_or_enable(_) | :finish_or_reopen(_) | :wait(_) | :crash(_) => true
  }
}

fn Model.apply(edit self, event: Event) {
  match event {
    :change_need(who, need) => {
      @people[who].need = need
      if @spare_of(who) is some(which) { @spares[which].holder = none }
    }
    :change_mind(who) => @people[who].wants_loaner = not @people[who].wants_loaner
    :disable_or_enable(who) => {
      @people[who].is_disabled = not @people[who].is_disabled
      if @people[who].is_disabled { @people[who].wants_loaner = false }
    }
    :finish_or_reopen(who) => @people[who].is_finished = not @people[who].is_finished
    :lend_or_take_back(which, is_broken) => {
      spare = copy @spares[which]
      if spare.is_out and spare.holder is some(who) {
        @spares[which] = Spare { capacity: spare.capacity, is_parked: is_broken }
        may_ask = not @people[who].is_finished and not @people[who].is_disabled
        if may_ask or not is_broken { @people[who].wants_loaner = is_broken }
      } else {
        @spares[which].is_out = true
      }
    }
    :park_or_unpark(which) => {
      @spares[which].is_parked = not @spares[which].is_parked
      @spares[which].holder = none
    }
    :resize(which, capacity) => {
      @spares[which].capacity = capacity
      @spares[which].holder = none
    }
    :wait(hours) => for _ in 0..hours {
      @hour += 1
      @settle()
    }
    :crash(hours) => @hour += hours
  }

  @settle()
}

fn Model.next_closing_time(self) -> Int {
  var day = @hour / 24 + 1
  while day % 7 >= 5 { day += 1 }
  day * 24 + 18
}

fn Model.settle(edit self) {
  for edit person in @people {
    if person.wants_loaner { person.ran_out = false }
    if person.held_until is some(until) and until <= @hour {
      person.wants_loaner = false
      person.ran_out = true
    }
  }

  for which in 0..@spares.size {
    who = @spares[which].holder else continue
    if not @spares[which].is_out and not @needs_one(who) { @spares[which].holder = none }
  }

  for who in 0..@people.size {
    if @is_waiting(who) and @smallest_free(who) is some(which) { @spares[which].holder = who }
  }

  for who in 0..@people.size {
    for which in @smallest_first() {
      holder = @spares[which].holder else continue
      if @spares[which].is_out or not @is_waiting(who) or not @fits(which, who) { continue }
      spare = @smallest_free(holder) else continue
      @spares[spare].holder = holder
      @spares[which].holder = who
    }
  }

  for who in 0..@people.size {
    has_hold = @spare_of(who) is not none and not @is_riding(who)
    until = @people[who].held_until else @next_closing_time()
    @people[who].held_until = if has_hold { until } else { none }
  }

  @stands = @stands.filter(it => @can_be_worked_on(it.0))
}

fn Model.can_be_worked_on(self, who: Who) -> Bool {
  person = @people[who]
  person.minutes is not none and not person.awaits_parts and not person.is_finished
}

fn Model.mechanic_of(self, who: Who) -> Mechanic? { @stands.first_where(it => it.0 == who)?.1 }

fn Model.day_of(self, who: Who) -> Int { @people[who].promised_day else @hour / 24 }

// Returns false if it's refused.
fn Model.plan(edit self, planning: Planning) -> Bool {
  match planning {
    :estimate(who, length) => {
      if @people[who].is_finished { return false }
      @people[who].minutes = length.minutes
    }
    :order_or_get_parts(who) => {
      if @people[who].is_finished { return false }
      @people[who].minutes = @people[who].minutes else 30
      @people[who].awaits_parts = not @people[who].awaits_parts
    }
    :start(who, mechanic) => {
      if not @can_be_worked_on(who) { return false }
      if @stands.any(it => it.0 == who or it.1 == mechanic) { return false }
      @stands.push((who, mechanic))
    }
    :put_down(who, length) => {
      if @mechanic_of(who) is none { return false }
      @stands.retain(it => it.0 != who)
      @people[who].minutes = length.minutes
    }
    :promise(who, days_ahead) => {
      day = @hour / 24 + days_ahead
      if @people[who].is_finished or @people[who].minutes is none { return false }
      if days_ahead < 0 or day % 7 >= 5 { return false }
      @people[who].promised_day = day
    }
    :withdraw(who) => {
      if @people[who].is_finished or @people[who].minutes is none { return false }
      @people[who].promised_day = none
    }
    :move_day_of(who, days_ahead) => {
      (old_day, new_day) = (@day_of(who), @hour / 24 + days_ahead)
      moving =
        everyone.filter(it => @people[it].promised_day == old_day and not @people[it].is_finished)
      if moving.is_empty() or new_day == old_day { return false }
      if days_ahead < 0 or new_day % 7 >= 5 { return false }
      for it in moving { @people[it].promised_day = new_day }
    }
    :leave_and_return(mechanic, _) => @stands.retain(it => it.1 != mechanic)
  }

  @settle()
  true
}

fn Model.is_late(self, who: Who) -> Bool {
  not @people[who].is_finished
    and @people[who].promised_day is some(day)
    and @hour >= (day + 1) * 24
}

fn Model.is_due(self, who: Who) -> Bool {
  person = @people[who]
  var day = person.promised_day else return false
  for _ in 0..=(person.minutes else 0) / 480 {
    day -= 1
    while day.floor_mod(7) >= 5 { day -= 1 }
  }

  not person.is_finished and @hour >= day * 24
}

fn Model.next_rider(self, who: Who, on_road: [Who]) -> Who? {
  which = try @spare_of(who)
  everyone.first_where(it => @is_waiting(it) and not on_road.has(it) and @fits(which, it))
}

// Puts the owner and the loaner's next rider on the road, and writes them as `plan_of` does.
fn Model.count(self, who: Who, edit on_road: List<Who>) -> Text {
  rider = @next_rider(who, on_road)
  on_road.push(who)
  if rider is some(helped) { on_road.push(helped) }
  "{name_of(who)}:{rider.map(name_of) else ""}"
}

fn Model.desk(self) -> Text {
  var on_road = List<Who>(), started = List<Text>(), ranked = List<Text>()
  for who in everyone.filter(it => @people[it].is_finished) { _ = @count(who, edit on_road) }
  for (who, _) in @stands { started.push(@count(who, edit on_road)) }
  var left = everyone.filter(it => @can_be_worked_on(it) and @mechanic_of(it) is none)
  while not left.is_empty() {
    left.sort_by(who => {
      day = if @is_due(who) { @people[who].promised_day } else { none }
      minutes = Int(@people[who].minutes else panic("it has an estimate"))
      minutes_for_two = if @next_rider(who, on_road) is none { 2 * minutes } else { minutes }
      (day else 1_000, minutes_for_two, Int(who))
    })

    ranked.push(@count(left.remove(0), edit on_road))
  }

  "{started.join(" ")} | {ranked.join(" ")}"
}

// ## The server

// `clients` has whoever speaks for each customer, which is the mechanic while they're disabled.
data Workshop {
  mads: TestClient,
  mechanics: List<(TestClient, Text)>,
  clients: List<TestClient>,
  jobs: List<Text>,
  loaners: List<Text>,
}

fn name_of(who: Who) -> Text { "customer{who}" }

fn request_for(need: Cargo) -> Request { carrying(seats: need.seats, kilos: need.kilos) }

// `model` is as it was before the event.
fn Workshop.apply(edit self, event: Event, model: Model) {
  match event {
    :change_need(who, need) => {
      was = repair(@mads, @jobs[who]).request
      change = Edit.of(was, Request { ..was, need: need.load() })
      _ = @clients[who].send(Server.requests.change(@jobs[who], change))
    }
    :change_mind(who) => @clients[who].send(
      Server.requests.set_wants_loaner(@jobs[who], not model.people[who].wants_loaner)
    )
    :disable_or_enable(who) => {
      is_disabled = not model.people[who].is_disabled
      set_disabled_by_name(@mads, name_of(who), is_disabled)
      @clients[who] = if is_disabled { copy @mads } else { signed_in(name_of(who)) }
    }
    :finish_or_reopen(who) => if model.people[who].is_finished {
      @mads.send(Server.repairs.reopen(@jobs[who]))
    } else {
      mark_finished(@mads, @jobs[who])
    }
    :lend_or_take_back(which, is_broken) => {
      job_id = @jobs[model.spares[which].holder else panic("it's held or out")]
      reason: lending.Reason = if is_broken { :broken } else { :not_needed }
      if model.spares[which].is_out {
        @mads.send(Server.lending.take_back(@loaners[which], job_id, reason))
      } else {
        @mads.send(Server.lending.lend(@loaners[which], job_id))
      }
    }
    :park_or_unpark(which) => if model.spares[which].is_parked {
      @mads.send(Server.loaners.put_in_service(@loaners[which]))
    } else {
      @mads.send(Server.loaners.take_out_of_service(@loaners[which]))
    }
    :resize(which, capacity) => {
      was = Bike { name: "{which}", model: "", capacity: model.spares[which].capacity.load() }
      change = Edit.of(was, Bike { ..was, capacity: capacity.load() })
      _ = @mads.send(Server.loaners.change(@loaners[which], change))
    }
    :wait(hours) => wait(1h * hours)
    :crash(hours) => {
      kill()
      wait(1h * hours)
      start([])
    }
  }
}

fn date_of(day: Int) -> time.Date { on("01-11").plus_days(day) else panic("it's in 2027") }

// Returns false if it's refused.
fn Workshop.plan(edit self, planning: Planning, model: Model) -> Bool {
  reply = match planning {
    :estimate(who, length) => @estimate(who, length.minutes, model.people[who].awaits_parts)
    :order_or_get_parts(who) =>
      @estimate(who, model.people[who].minutes else 30, not model.people[who].awaits_parts)
    :start(who, mechanic) => @mechanics[mechanic].0.post_call(Server.stands.start(@jobs[who]))
    :put_down(who, length) => {
      shown = Placement { id: @jobs[who], mechanic_id: @mechanics[model.mechanic_of(who) else 0].1 }
      @mads.post_call(Server.stands.put_down(Seen.of(shown), length.minutes))
    }
    :promise(who, days_ahead) => @promise(who, date_of(model.hour / 24 + days_ahead))
    :withdraw(who) => @promise(who, none)
    :move_day_of(who, days_ahead) => {
      shown = shown_batch(@mads, date_of(model.day_of(who)))
      @mads.post_call(Server.rescheduling.move_day(shown, date_of(model.hour / 24 + days_ahead)))
    }
    :leave_and_return(mechanic, is_disabled) => {
      id = copy @mechanics[mechanic].1
      if is_disabled {
        for is_away in [true, false] { @mads.send(Server.people.set_disabled(id, is_away)) }
        @mechanics[mechanic].0 = signed_in("mechanic{mechanic}")
      } else {
        @mads.send(Server.people.set_role(id, :customer))
        @mads.send(Server.people.set_role(id, :mechanic))
      }

      return true
    }
  }

  expect reply.status() is 200 | 400
  reply.status() == 200
}

fn Workshop.estimate(self, who: Who, minutes: Minutes, awaits_parts: Bool) -> Reply {
  change = Edit.of(repair(@mads, @jobs[who]).estimate, some(Estimate { minutes, awaits_parts }))
  @mads.post_call(Server.repairs.estimate(@jobs[who], change))
}

fn Workshop.promise(self, who: Who, day: time.Date?) -> Reply {
  @mads.post_call(Server.promises.set(shown_promise(@mads, @jobs[who]), day))
}

fn Workshop.expect_to_match(self, model: Model) {
  expect plan_of(@mads) == model.desk()
  for who, id in @jobs {
    shown = repair(@mads, id)
    expect shown.loan.bike()?.name == model.spare_of(who).map(which => "{which}")
    expect (shown.loan is :lent(_)) == model.is_riding(who)
    expect (shown.loan is :waiting) == model.is_waiting(who)
    person = model.people[who]
    expect shown.held_until == person.held_until.map(hour => january("11T00:00") + 1h * hour)
    expect shown.hold_ran_out == person.ran_out
    expect shown.estimate?.minutes == person.minutes
    expect shown.stand?.mechanic_name == model.mechanic_of(who).map(it => "mechanic{it}")
    expect shown.promised == person.promised_day.map(date_of)
    expect (shown.timing is :late) == model.is_late(who)
    expect (shown.timing is not :on_time) == model.is_due(who)
  }
}

test "whatever happens, the loaners, stands, promises and desk are a plain model's" (
  capacities: [Cargo; 3],
  needs: [Cargo; 5],
  events: [Event; 40],
  plans: [Planning; 60],
) with scenarios {
  set_time_limit(5m)
  play(() => {
    begin_at(january("14T10:30"))
    mads = signed_in("admin")
    mechanics = List.filled_by(2, it => invited("mechanic{it}", :mechanic))
    var workshop = Workshop { mads, mechanics, clients: [], jobs: [], loaners: [] }
    var model = Model { people: [], spares: capacities.map(capacity => Spare { capacity }) }
    for which, it in capacities {
      workshop.loaners.push(add_loaner(mads, "{which}", seats: it.seats, kilos: it.kilos))
    }

    for who, need in needs {
      (client, id) = customer(name_of(who), request_for(need))
      workshop.clients.push(client)
      workshop.jobs.push(id)
      model.people.push(Person { need })
      model.settle()
    }

    workshop.expect_to_match(model)
    for at, planning in plans {
      was_accepted = workshop.plan(planning, model)
      expect model.plan(planning) == was_accepted
      workshop.expect_to_match(model)

      // The events begin once there's some work planned.
      event = events.get(at - (plans.size - events.size)) else continue
      if not model.allows(event) { continue }
      workshop.apply(event, model)
      model.apply(event)
      workshop.expect_to_match(model)
    }
  })
}
